// What holds for every table that has a search.
import calls { Seen }
import test_tabs
import server/scenarios { wait }
import ./checks
import ./fixtures {
  gauge, log, log_table, operator, record_three, revise, search, supervisor, table_rows, three,
  under,
}
import ./main { play }
import ./people { invited }
import ./rows { Details, Finding }
import ./workarounds

// The log gets a line of each kind, and each kind of report is also made as an abnormal one.
fn do_one_of_everything() {
  record_three()
  (sue, ann) = (supervisor(), operator("ann"))
  leak = Finding { note: "Leak", is_abnormal: true }
  _ = log(ann, 1, 1)
  wait(20m)
  for _ in 0..2 { _ = ann.send(Server.checks.log(2, 1, leak, 5)) }
  ann.send(Server.checks.add_note(2, leak))
  sue.send(Server.checks.strike(3, ann.send(Server.checks.log(3, 1, leak)).serial))
  revise(sue, 1, three[0], Details { ..under("WO-7", gauge("LT-1", every: 2)), location: "Roof" })
  sue.send(Server.workarounds.end(3, Seen.of(three[2]), :withdrawn, "Spare fitted"))
  sue.send(Server.people.set_disabled(invited("bo").1, true))
  _ = sue.send(Server.people.invite("Cy", "cy@example.com", :viewer))
}

test "a search for any word in a table lists just the rows that show it" with scenarios, test_tabs {
  set_time_limit(2m)
  play(() => {
    (address, within) =
      each(("/handover", log_table), ("/workarounds", "main"), ("/people", "main"))
    do_one_of_everything()
    tab = supervisor().open_tab(address)
    all = table_rows(tab, within)
    var wrong = List<Text>()
    for word in Set.of(all.flat_map(row => row.words().map(it => Text(it)))) {
      showing = all.filter(row => row.lower_ascii().contains(word.lower_ascii()))
      if search(tab, word, within) != showing { wrong.push(word) }
    }

    expect all.size >= 3 and wrong == []
  })
}
