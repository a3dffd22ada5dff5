// The cells of a log's line, which a workaround's history and a handover both show.
import ../../src/history { Entry }
import ./layout { TagLink }

pub view EntryCell(entry: Entry, field: Str) {
  match field {
    "time" => <span class="time">{entry.time}</span>
    "tag" => <TagLink id={entry.id} tag={entry.tag}/>
    "kind" => <span>{entry.title}" "<span class="muted">{entry.aside}</span></span>
    "who" => "{entry.who}"
    "note" => <EntryNote entry={entry}/>
    "minutes" => if entry.minutes is some(minutes) { "{minutes}" }
    else => {}
  }
}

view EntryNote(entry: Entry) {
  if entry.kind is :struck {
    <del>{entry.note}</del>
  } else if entry.kind is :reworded {
    <div class="rewording">{entry.note}</div>
  } else {
    if entry.warning is some(warning) { <span class="badge danger">{warning}</span>" " }
    {entry.note}
  }
}
