import test_tabs { css, role, wait }
import ./playing { finish_race }
import ./rules/outline { Outline }

test "a line gives sizes across the ring, and its height from the gate's center" {
  gate = Gate { kind: :signal, x: 0, y: 300, smallest: 140, largest: 220 }
  (y, said) = each((300, "centered"), (345, "45 cm above center"), (299, "1 cm below center"))
  line = Line.of(2, Arrival { tick: 9, gate, ring: Outline { x: 0, y, radius: 181 } })
  expect (line.name, line.wanted) == ("Signal 2", "2.80 to 4.40 m")
  expect line.ring == "3.62 m, {said}"
}

// The ring is half a meter above the train all the way. The first hoop is 3.5 m above it.
test "the report gives the cause of every miss, and can replay one" with test_tabs {
  set_time_limit(3m)
  tab = finish_race(["right", "down"])
  tab.click("Gate report")
  expect tab.texts(css("tbody tr"))
    == ["Hoop 1 up to 2.80 m 1.00 m, 300 cm below center missed on position: too low Watch"]

  tab.click("Watch Hoop 1")
  expect tab.count(role(:dialog)) == 0 and tab.texts(css(".notices p")) == []
  wait(3500ms)
  expect tab.texts(css(".notices p")) == ["Hoop missed on position: too low"]
}
