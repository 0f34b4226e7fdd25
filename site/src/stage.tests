import test_tabs { BrowserTab, css, wait }
import ./lettering { figures_behind_ring }
import ./picture { Picture, across_when_watching }
import ./playing { Trial, open_game, start_race }
import ./rules/flying { flown, seesaw }
import ./rules/pilot
import ./rules/procession { Procession }

with test_tabs

// The heights at which a blue beam lights the red wall, just behind the player's ring. A beam dims
// with distance, so look from within a few meters of its gate.
fn lit_heights(tab: BrowserTab, heights: [F64]) -> List<F64> {
  picture = Picture(tab)
  heights.filter(y => picture.color_at(-0.44, y).b > 60)
}

test "the beams are drawn just where the gates want the ring" {
  set_time_limit(3m)
  tab = start_race()
  tab.key_down("down")

  // The first hoop reaches 1.4 m to each side of 3.5 m.
  wait(10400ms)
  expect lit_heights(tab, [2.0, 2.2, 3.5, 4.8, 5.0]) == [2.2, 3.5, 4.8]

  // The first signal's beams are from 1.15 m to 2.4 m to each side of 3.5 m.
  wait(13100ms)
  heights = [1.0, 1.2, 2.25, 2.45, 4.55, 4.75, 5.8, 6.0]
  expect lit_heights(tab, heights) == [1.2, 2.25, 4.75, 5.8]
}

test "a puff is drawn where it is, and as large as it is" {
  puff = Procession.at_start(:primrose).puffs[0].ring
  tab = open_game()
  tab.click("Fly")
  wait(300ms)

  picture = Picture(tab)
  heights = [puff.bottom() - 0.5, puff.bottom(), puff.y, puff.top(), puff.top() + 0.5]
  expect heights.map(y => picture.is_steam(puff.x, y)) == [false, true, false, true, false]
}

test "a trial marks the puff that was threaded, and shows a leap's points by the ring" {
  set_time_limit(3m)
  tab = open_game()
  var trial = Trial(tab, :primrose)
  trial.fly_to(tab, 170, seesaw)
  tab.resize(1000, 610)
  picture = Picture(tab)
  for (tick, is_marked, shows_points) in [
    (183, false, false),
    (184, true, false),
    (233, true, false),
    (234, true, true),
    (290, true, false),
  ] {
    trial.fly_to(tab, tick, seesaw)
    frame = trial.twin.film.frames[tick]
    (player, puff) = (frame.player, frame.puffs[0].ring)
    for y in [puff.top() + 0.55, puff.bottom() - 0.55] {
      expect picture.is_pink(puff.x - player.x, y) == is_marked
    }

    behind = List.filled_by(40, i => -1.0 - 0.06 * F64(i))
    expect behind.any(ahead => picture.is_pink(ahead, player.y)) == shows_points
  }
}

// A second and a half in, the pilot is near tick 1350, where two figures are at their brightest.
test "behind the menu, the pilot's figures are ahead of its ring, with clear air between them" {
  set_time_limit(3m)
  y = flown(:trial, :primrose, pilot.steer).film.frames[1350].player.y
  tab = open_game()
  tab.click("Trial")
  wait(1500ms)

  picture = Picture(tab, across: across_when_watching)
  ahead = List.filled_by(50, i => 1.0 + 0.06 * F64(i))
  is_written = [0.95, 0.5, 0.0, -0.95].map(rise => ahead.any(x => picture.is_pink(x, y + rise)))
  expect is_written == [true, false, true, false]
}

// These are the fourth and the sixth leap of a chain, and their figures are in the rows 0 and 2.
test "the figure by the ring reads as its leap's points" {
  set_time_limit(5m)
  tab = open_game()
  var trial = Trial(tab, :primrose)
  trial.fly_to(tab, 400, seesaw)
  tab.resize(1000, 610)
  for (tick, figure, points) in [(415, "+4", "10"), (538, "+5", "20")] {
    trial.fly_to(tab, tick, seesaw)
    expect figures_behind_ring(Picture(tab), trial.twin.film.frames[tick].player.y) == [figure]
    expect tab.texts(css(".points")) == [points]
  }
}
