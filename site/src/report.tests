import test_tabs { css, role, wait }
import ./playing { finish_race }
import ./rules/outline { Outline }

test "a line gives sizes across the ring, and its height from the gate's center" {
  gate = Gate { kind: :signal, x: 0, y: 300, smallest: 140, largest: 220 }
  (y, said) = each((300, "centered"), (345, "45 cm above center"), (299, "1 cm below center"))
  line = Line.of(2, Arrival { tick: 9, gate, ring: Outline { x: 0, y, radius: 181 } })
  expect (line.name, line.wanted) == ("Signal 2", "2.80 to 4.40 m")
  expect line.ring == "3.62 m, {said}"
}

// The ring is half a meter above the train all the way. The first hoop is 3.5 m above it.
test "the report gives the cause of every miss, and can replay one" with test_tabs {
  set_time_limit(3m)
  tab = finish_race(["right", "down"])
  tab.click("Gate report")
  expect tab.texts(css("tbody tr"))
    == ["Hoop 1 up to 2.80 m 1.00 m, 300 cm below center missed on position: too low Watch"]

  tab.click("Watch Hoop 1")
  expect tab.count(role(:dialog)) == 0 and tab.texts(css(".notices p")) == []
  wait(3500ms)
  expect tab.texts(css(".notices p")) == ["Hoop missed on position: too low"]
}

// The ring is 4.8 m across and 3.5 m up all the way. The gates' centers are at 3.5, 3.5, 4.6 and
// 3.3 m. The last miss spills the last of the steam, so that verdict comes on the race's last tick.
test "each line of the report has its own gate's figures, verdict and replay" with test_tabs {
  set_time_limit(3m)
  tab = finish_race(["left"])
  tab.click("Gate report")
  expect tab.texts(css("tbody tr")) == [
    "Hoop 1 up to 2.80 m 4.80 m, centered missed on size: too wide Watch",
    "Signal 2 2.30 to 4.80 m 4.80 m, centered cleared Watch",
    "Hoop 3 up to 2.60 m 4.80 m, 110 cm below center missed on size and position: too wide, too low Watch",
    "Signal 4 2.00 to 4.20 m 4.80 m, 20 cm above center missed on size: too wide Watch",
  ]
  expect tab.texts(css("tbody .success")) == ["cleared"] and tab.count(css("tbody .danger")) == 3

  for (name, notice) in [
    ("Signal 2", "Signal cleared"),
    ("Hoop 3", "Hoop missed on size and position: too wide, too low"),
    ("Signal 4", "Signal missed on size: too wide"),
  ] {
    tab.click("Watch {name}")
    wait(3s)
    expect tab.texts(css(".notices p")) == [notice]
    tab.click("Gate report")
  }
}
