import test_tabs { BrowserTab, css, wait }
import ./playing { Trial, open_game, pixels_per_meter, start_race }
import ./rules/flying { flown, seesaw }
import ./rules/pilot
import ./rules/procession { Procession }

with test_tabs

// The heights at which a blue beam lights the red wall, just behind the player's ring. A beam dims
// with distance, so look from within a few meters of its gate.
fn lit_heights(tab: BrowserTab, heights: [F64]) -> List<F64> {
  heights.filter(y => {
    tab.color_at(css(".tunnel"), 280.0, (7.9 - y) * pixels_per_meter(tab)).b > 60
  })
}

test "the beams are drawn just where the gates want the ring" {
  set_time_limit(3m)
  tab = start_race()
  tab.key_down("down")

  // The first hoop reaches 1.4 m to each side of 3.5 m.
  wait(10400ms)
  expect lit_heights(tab, [2.0, 2.2, 3.5, 4.8, 5.0]) == [2.2, 3.5, 4.8]

  // The first signal's beams are from 1.15 m to 2.4 m to each side of 3.5 m.
  wait(13100ms)
  heights = [1.0, 1.2, 2.25, 2.45, 4.55, 4.75, 5.8, 6.0]
  expect lit_heights(tab, heights) == [1.2, 2.25, 4.75, 5.8]
}

test "a puff is drawn where it is, and as large as it is" {
  puff = Procession.at_start(:primrose).puffs[0].ring
  tab = open_game()
  tab.click("Fly")
  wait(300ms)

  meter = pixels_per_meter(tab)
  heights = [puff.bottom() - 0.5, puff.bottom(), puff.y, puff.top(), puff.top() + 0.5]
  is_steam = heights.map(y => {
    tab.color_at(css(".tunnel"), 300.0 + puff.x * meter, (7.9 - y) * meter).b > 150
  })

  expect is_steam == [false, true, false, true, false]
}

// Whether the color of leaps is drawn this many meters ahead of the player's ring, at this height.
fn is_pink(tab: BrowserTab, ahead: F64, y: F64) -> Bool {
  meter = pixels_per_meter(tab)
  color = tab.color_at(css(".tunnel"), 300.0 + ahead * meter, (7.9 - y) * meter)
  (color.r, color.g, color.b) == (255, 143, 224)
}

test "a trial marks the puff that was threaded, and shows a leap's points by the ring" {
  set_time_limit(3m)
  tab = open_game()
  var trial = Trial(tab, :primrose)
  trial.fly_to(tab, 170, seesaw)
  tab.resize(1000, 610)
  for (tick, is_marked, shows_points) in [
    (183, false, false),
    (184, true, false),
    (233, true, false),
    (234, true, true),
    (290, true, false),
  ] {
    trial.fly_to(tab, tick, seesaw)
    frame = trial.twin.film.frames[tick]
    (player, puff) = (frame.player, frame.puffs[0].ring)
    for y in [puff.top() + 0.55, puff.bottom() - 0.55] {
      expect is_pink(tab, puff.x - player.x, y) == is_marked
    }

    behind = List.filled_by(40, i => -1.0 - 0.06 * F64(i))
    expect behind.any(ahead => is_pink(tab, ahead, player.y)) == shows_points
  }
}

// A second and a half in, the pilot is near tick 1350, where two figures are at their brightest.
test "behind the menu, the pilot's figures are ahead of its ring, with clear air between them" {
  set_time_limit(3m)
  y = flown(:trial, :primrose, pilot.steer).film.frames[1350].player.y
  tab = open_game()
  tab.click("Trial")
  wait(1500ms)

  // The ring is 6 m further across the picture than it is when the player flies.
  ahead = List.filled_by(50, i => 6.0 + 1.0 + 0.06 * F64(i))
  is_written = [0.95, 0.5, 0.0, -0.95].map(rise => ahead.any(x => is_pink(tab, x, y + rise)))
  expect is_written == [true, false, true, false]
}
