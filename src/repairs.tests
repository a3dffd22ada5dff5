import calls { Seen }
import test_tabs { css }
import server/scenarios { wait }
import ./fixtures {
  end_as_repaired, figures, gauge, log, operator, record, style_of, supervisor, viewer,
}
import ./main { play }
import ./workarounds

test "repairs are ranked by the time they free, and not by length or frequency alone"
    with scenarios, test_tabs {
  play(() => {
    ann = operator("ann")
    _ = log(ann, record(gauge("Longest", minutes: 60, unit: :days)), 1)
    _ = record(gauge("Oftenest", minutes: 1, every: 15, unit: :minutes))
    wait(25h)
    _ = record(gauge("Dearest", minutes: 20, every: 2))
    _ = record(gauge("Tied", minutes: 4))
    end_as_repaired(supervisor(), record(gauge("Fixed", minutes: 30)), gauge("Fixed", minutes: 30))
    mistake = record(gauge("Mistake"))
    supervisor().send(Server.workarounds.end(mistake, Seen.of(gauge("Mistake")), :withdrawn, ""))

    tab = viewer("vi").open_tab("/")
    expect tab.texts(css("ol .card")) == [
      "Dearest 2 h a shift Dearest has failed",
      "Oftenest 48 min a shift Oftenest has failed",
      "Tied 48 min a shift Tied has failed",
    ]

    tab.click("See the whole ranking")
    expect tab.texts(css("tbody tr")) == [
      "1 Dearest Dearest has failed 2 h 20 min every 2 hours 28 h 0 min 0",
      "2 Oftenest Oftenest has failed 48 min 1 min every 15 minutes 11 h 12 min 0 min 1",
      "3 Tied Tied has failed 48 min 4 min every hour 11 h 12 min 0 min 0",
      "4 Longest Longest has failed 30 min 60 min every day 7 h 1 h 1",
    ]
    expect figures(tab)[..2] == ["4 h 6 min a shift", "57 h 24 min a week"]
    expect figures(tab)[4..] == ["6 h a shift", "by 1 repair"]
    expect style_of(tab, `tr:has(a[href="/workarounds/2"]) .bar`) == "width: 40%;"

    for id in [1, 3] {
      tab.click(css(`tr:has(a[href="/workarounds/` + "{id}" + `"]) input`))
    }

    expect figures(tab)[2..4] == ["2 h 30 min a shift", "35 h a week, leaving 1 h 36 min a shift"]

    // A repair that has been made drops out of what's ticked.
    end_as_repaired(supervisor(), 3, gauge("Dearest", minutes: 20, every: 2))
    wait(3s)
    expect figures(tab)[2..4] == ["30 min a shift", "7 h a week, leaving 1 h 36 min a shift"]
  })
}

test "a repair that didn't last gives nothing back, and mending it again counts once"
    with scenarios, test_tabs {
  play(() => {
    sue = supervisor()
    end_as_repaired(sue, record(gauge("LT-1")), gauge("LT-1"))
    again = record(gauge("lt-1", minutes: 5))
    tab = sue.open_tab("/repairs")
    expect figures(tab)[4..] == ["0 min a shift", "by 0 repairs"]

    end_as_repaired(sue, again, gauge("lt-1", minutes: 5))
    wait(3s)
    expect figures(tab)[4..] == ["1 h a shift", "by 1 repair"]
  })
}

test "with nothing to repair, the screen says so" with scenarios, test_tabs {
  play(() => {
    tab = supervisor().open_tab("/repairs")
    expect tab.is_visible("Nothing is waiting to be repaired.")
    expect figures(tab)[0] == "0 min a shift"
  })
}
