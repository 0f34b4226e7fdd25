import test_tabs { BrowserTab, css, wait }
import ./picture { Picture, shows_rims, shows_ring }
import ./playing {
  finish_race, fly_to_replay, hold, open_game, open_phone, start_race, start_trial, wait_for_result,
}
import ./rules/ring { tick_seconds }

with test_tabs

// The ring starts out from 2.5 m up to 4.5 m. It climbs at 2.8 m/s, and widens at 1.9 m/s.
test "each key moves the ring while it's held, and no longer" {
  (key, bottom, top) = each(
    ("up", 3.9, 5.9),
    ("down", 1.1, 3.1),
    ("left", 1.55, 5.45),
    ("right", 3.0, 4.0),
    ("w", 3.9, 5.9),
    ("s", 1.1, 3.1),
    ("a", 1.55, 5.45),
    ("d", 3.0, 4.0),
  )
  tab = start_race()
  expect shows_ring(tab, 2.5, 4.5)
  hold(tab, key, 500ms)
  wait(300ms)
  expect shows_ring(tab, bottom, top)
}

test "opposite keys cancel out, and two keys for one direction do no more than one" {
  tab = start_race()
  for key in ["up", "down"] { tab.key_down(key) }
  wait(500ms)
  expect shows_ring(tab, 2.5, 4.5)

  tab.key_up("down")
  tab.key_down("w")
  wait(200ms)
  tab.key_up("up")
  wait(300ms)
  tab.key_up("w")
  wait(300ms)
  expect shows_ring(tab, 3.9, 5.9)
}

test "a key steers with Shift down, but not with Ctrl or Alt" {
  (modifier, bottom, top) = each(("ctrl", 2.5, 4.5), ("alt", 2.5, 4.5), ("shift", 3.9, 5.9))
  tab = start_race()
  tab.key_down(modifier)
  hold(tab, "up", 500ms)
  expect shows_ring(tab, bottom, top)
}

test "dragging up lifts the ring as far, and dragging left widens it" {
  tab = start_race()
  meter = Picture(tab).meter
  tab.point_at(css(".tunnel"), 700.0, 300.0)
  tab.pointer_down()
  tab.point_at(css(".tunnel"), 700.0 - 2.0 * meter, 300.0 - meter)
  wait(800ms)
  expect shows_ring(tab, 2.6, 6.4)
}

test "a pointer that isn't pressed does nothing" {
  tab = start_race()
  tab.click(css(".tunnel"))
  tab.point_at(css(".tunnel"), 700.0, 100.0)
  wait(500ms)
  expect shows_ring(tab, 2.5, 4.5)
}

test "a second finger neither steers nor ends the first one's drag" {
  tab = start_race()
  tab.finger_down(css(".tunnel"), 700.0, 300.0)
  tab.finger_down(css(".tunnel"), 500.0, 300.0, finger: 2)
  tab.finger_move(css(".tunnel"), 400.0, 100.0, finger: 2)
  tab.finger_up(finger: 2)
  tab.finger_move(css(".tunnel"), 700.0, 300.0 + Picture(tab).meter)
  wait(600ms)
  expect shows_ring(tab, 1.5, 3.5)
}

fn tap_with_second_finger(tab: BrowserTab, button: Str) {
  tab.finger_down(button, 20.0, 20.0, finger: 2)
  tab.finger_up(finger: 2)
}

// In this window, a meter is 26 pixels.
test "a second finger works Mute, which leaves the drag going, and Pause, which ends it" {
  tab = open_phone(390, 800)
  tab.click("Fly")
  wait(2200ms)
  tab.finger_down(css(".tunnel"), 200.0, 500.0)
  tap_with_second_finger(tab, "Mute")
  expect tab.is_visible("Unmute")
  tab.finger_move(css(".tunnel"), 200.0, 474.0)
  wait(500ms)
  tap_with_second_finger(tab, "Unmute")
  expect tab.is_visible("Mute")

  // The ring has no time to follow this move before the pause.
  tab.finger_move(css(".tunnel"), 200.0, 526.0)
  tap_with_second_finger(tab, "Pause")
  expect tab.is_visible("Carry on")
  tab.finger_up()
  wait(500ms)
  tab.tap("Carry on")
  tab.tap("Mute")
  tab.resize(1000, 610)
  wait(500ms)
  expect tab.is_visible("Unmute") and shows_ring(tab, 3.5, 5.5)
}

table Press                | should_act: Bool {
  click                    | true
  enter                    | true
  tap                      | true
  tap_while_steering       | true
  steer_during_tap         | true
  stop_steering_during_tap | true
  slide_off                | false
  interrupted              | false
}

fn press(tab: BrowserTab, button: Str, way: Press) {
  if way is :tap_while_steering | :stop_steering_during_tap | :slide_off {
    tab.finger_down(css(".tunnel"), 200.0, 500.0)
    tab.finger_move(css(".tunnel"), 220.0, 480.0)
  }

  match way {
    :click => return tab.click(button)
    :enter => return tab.press_in(button, "enter")
    :tap => return tab.tap(button)
    else => tab.finger_down(button, 20.0, 20.0, finger: 2)
  }

  match way {
    :steer_during_tap => tab.finger_down(css(".tunnel"), 200.0, 500.0)
    :stop_steering_during_tap => tab.finger_up()
    :slide_off => tab.finger_move(css(".tunnel"), 200.0, 100.0, finger: 2)
    :interrupted => return tab.cancel_touch()
    else => tab.finger_move(css(".tunnel"), 180.0, 520.0)
  }

  tab.finger_up(finger: 2)
  if way != :stop_steering_during_tap { tab.finger_up() }
}

// Twice would undo a mute. Spare puff acts as it's touched, however the touch goes on.
test "every button that shows while steering acts once, however it's pressed" {
  set_time_limit(10m)
  way = each(Press.all)
  tab = open_phone(390, 800)
  start_trial(tab)
  buttons = ["Spare puff", "Mute", "Pause"]
  expect tab.count(css("button")) == buttons.size
  for button in buttons {
    press(tab, button, way)
    wait(400ms)
    expect tab.count(css(".spare:disabled")) == 1
  }

  expect (tab.stored(:local, "sound") == "false") == way.should_act
  expect tab.is_visible("Carry on") == way.should_act
}

test "a touch that's interrupted stops steering" {
  tab = start_race()
  tab.finger_down(css(".tunnel"), 700.0, 300.0)
  tab.finger_move(css(".tunnel"), 700.0, 100.0)
  tab.cancel_touch()
  wait(500ms)
  expect shows_ring(tab, 2.5, 4.5)
}

test "a key that's let go during a pause isn't still held afterward" {
  tab = start_race()
  tab.key_down("up")
  tab.press("escape")
  wait(1s)
  tab.key_up("up")
  tab.click("Carry on")
  wait(500ms)
  expect shows_ring(tab, 2.5, 4.5)
}

test "a key that's held through a pause still steers afterward" {
  tab = start_race()
  tab.key_down("up")
  tab.press("escape")
  tab.press("escape")
  wait(500ms)
  expect shows_ring(tab, 3.9, 5.9)
}

// One key stays down throughout, one is let go on another screen, and one is pressed there.
test "a race is steered by just the keys that are down, wherever they were pressed or let go" {
  set_time_limit(3m)
  (has_finished, way_there, way_back): (Bool, List<Text>, List<Text>) = each(
    (false, ["Pause"], ["Start again"]),
    (false, ["Pause", "Menu"], ["Fly"]),
    (true, [], ["Fly again"]),
    (true, ["Gate report"], ["Close", "Fly again"]),
  )
  tab = start_race()
  for key in ["right", "down"] { tab.key_down(key) }
  if has_finished { fly_to_replay(tab, []) }
  for button in way_there { tab.click(button) }

  tab.key_up("down")
  tab.key_down("up")
  for button in way_back { tab.click(button) }

  wait(2500ms)
  expect shows_ring(tab, 4.4, 5.4)
}

test "a key that was held when the tab was left isn't still held afterward" {
  tab = start_race()
  tab.key_down("up")
  tab.hide()
  tab.show()
  tab.click("Carry on")
  wait(500ms)
  expect shows_ring(tab, 2.5, 4.5)
}

test "a drag that's held through the replay in a short window doesn't break the next race" {
  set_time_limit(3m)
  tab = start_race()
  tab.resize(568, 260)
  tab.point_at(css(".tunnel"), 100.0, 50.0)
  tab.pointer_down()
  tab.point_at(css(".tunnel"), 200.0, 150.0)
  wait_for_result(tab)

  for x in [200.0, 210.0] { tab.point_at(css("main"), x, 150.0) }
  tab.press("r")
  wait(3s)
  expect tab.texts(css(".gauges dd")).last() is some("0.98 s" | "1.00 s")
}

test "outside a race, the arrows choose a tunnel and move the replay's slider" {
  set_time_limit(3m)
  tab = finish_race(["right", "down"])
  tab.type("Replay position", "100")
  tab.press_in("Replay position", "right")
  expect tab.value("Replay position") == "101"

  tab.click("Menu")
  tab.press_in(css("[aria-selected=true]"), "right")
  expect tab.texts(css(".facts")) == ["250 m · 6 gates"]
}

// A pointer's place in the window, since the canvas itself moves from one screen to the next.
data Hand { tab: BrowserTab, x: F64, y: F64 }

// Presses the pointer on the picture, and keeps it down.
fn grab(tab: BrowserTab) -> Hand {
  hand = Hand { tab, x: 700.0, y: 300.0 }
  tab.point_at(css("main"), hand.x, hand.y)
  tab.pointer_down()
  hand
}

// Both of these are in meters.
fn Hand.drag(edit self, right: F64 = 0.0, up: F64 = 0.0) {
  meter = Picture(@tab).meter
  @x += right * meter
  @y -= up * meter
  @tab.point_at(css("main"), @x, @y)
}

test "a drag that's held through R carries on from the new ring" {
  tab = start_race()
  var hand = grab(tab)
  hand.drag(up: 2.0)
  wait(1s)
  expect shows_ring(tab, 4.5, 6.5)
  tab.press("r")
  wait(3s)
  expect shows_ring(tab, 2.5, 4.5)
  hand.drag(up: -1.0)
  wait(500ms)
  expect shows_ring(tab, 1.5, 3.5)
}

test "a drag's moves during the countdown count, and those before it don't" {
  tab = start_race()
  var hand = grab(tab)
  hand.drag(up: 2.0)
  tab.press("r")
  wait(1s)
  hand.drag(up: 1.0)
  wait(2s)
  expect shows_ring(tab, 3.5, 5.5)
}

test "a still drag leaves the ring at the height where a key left it" {
  tab = start_race()
  _ = grab(tab)
  hold(tab, "up", 500ms)
  wait(700ms)
  expect shows_ring(tab, 3.9, 5.9)
}

test "a drag carries on from the size that a key left the ring with" {
  tab = start_race()
  var hand = grab(tab)
  hold(tab, "right", 500ms)
  wait(500ms)
  expect shows_ring(tab, 3.0, 4.0)
  hand.drag(right: -2.0)
  wait(600ms)
  expect shows_ring(tab, 2.1, 4.9)
}

test "a drag's moves while a key is down aren't saved up" {
  tab = start_race()
  var hand = grab(tab)
  tab.key_down("up")
  wait(200ms)
  hand.drag(up: -2.0)
  wait(300ms)
  tab.key_up("up")
  wait(700ms)
  expect shows_ring(tab, 3.9, 5.9)
}

test "wherever a drag began, it moves a new ring only as far as the pointer goes after the start" {
  set_time_limit(3m)
  (screen, start_key) = each(("menu", "enter"), ("race", "r"), ("replay", "r"))
  tab = match screen {
    "menu" => open_game()
    "race" => start_race()
    else => finish_race(["right"])
  }

  wait(200ms)
  var hand = grab(tab)
  hand.drag(right: -1.0, up: 1.0)
  if screen == "menu" { tab.focus("Fly") }
  tab.key_down(start_key)
  hand.drag(up: -1.0)
  tab.key_up(start_key)
  wait(3s)
  expect shows_ring(tab, 1.5, 3.5)
}

// Six and a half seconds in, the first puff has squeezed a ring that nobody holds.
test "a still drag holds the ring against a puff's pull, unless a pause has ended it" {
  (escapes, bottom, top) = each((0, 2.5, 4.5), (2, 2.9, 4.35))
  tab = start_race()
  _ = grab(tab)
  for _ in 0..escapes { tab.press("escape") }
  wait(6500ms)
  expect shows_ring(tab, bottom, top)
}

type Arrow = up | down | left | right
type Nudge = Int where -1 <= it <= 1
type Step = toggle(Arrow) | drag(right: Nudge, up: Nudge) | grab_again | restart | pause | mute
type Steps = List<Step> where it.size <= 8

// Eight of these stay inside the window, which a test's pointer can't leave.
const nudge_meters = 0.75

const new_ring = Ring { x: 0.0, y: 3.5, radius: 1.0, steam: 1.0 }

// What the controls should do, in still air. `goal` is where a drag is taking the ring.
data Model {
  ring: Ring = new_ring,
  goal: Ring? = new_ring,
  keys: Set<Arrow> = Set(),
  countdown_ticks: Int = 0,
}

fn Model.push(self, more: Arrow, less: Arrow) -> F64 {
  (if @keys.has(more) { 1.0 } else { 0.0 }) - (if @keys.has(less) { 1.0 } else { 0.0 })
}

// Lets time pass, both here and on the page.
fn Model.wait_for(edit self, time: Duration) {
  wait(time)
  (climb, widening) = (2.8 * tick_seconds, 1.9 * tick_seconds)
  for _ in 0..time.ms() * 60 / 1000 {
    if @countdown_ticks > 0 {
      @countdown_ticks -= 1
    } else if not @keys.is_empty() {
      @ring.y += climb * @push(:up, :down)
      @ring.radius += widening * @push(:left, :right)
    } else if @goal is some(goal) {
      @ring.y += (goal.y - @ring.y).clamp(-climb, climb)
      @ring.radius += (goal.radius - @ring.radius).clamp(-widening, widening)
    }

    @ring = @ring.confined()
    if not @keys.is_empty() and @goal is not none { @goal = @ring }
  }
}

// The lanterns hang at 5.3 m, and one that's seen through the ring's hole is as gold as the ring.
fn Model.is_shown_in(self, tab: BrowserTab) -> Bool {
  (bottom, top) = (@ring.bottom(), @ring.top())
  if @ring.y.is_near(5.3, 0.5) {
    shows_rims(tab, bottom, top)
  } else {
    shows_ring(tab, bottom, top)
  }
}

// The steps are over before the ring is near enough to a puff to be pulled far.
test "a drag moves the ring as far as the pointer, from where the start or the keys left it" (
  steps: Steps,
) {
  set_time_limit(3m)
  tab = start_race()
  var hand = grab(tab), model = Model {}
  for step in steps {
    match step {
      :toggle(arrow) => if model.keys.has(arrow) {
        tab.key_up(arrow.name)
        model.keys.swap_remove(arrow)
      } else {
        tab.key_down(arrow.name)
        model.keys.add(arrow)
      }
      :drag(right, up) => {
        (dx, dy) = (nudge_meters * F64(right), nudge_meters * F64(up))
        hand.drag(right: dx, up: dy)
        if model.keys.is_empty() and model.goal is some(goal) {
          radius = goal.radius - 0.45 * dx
          model.goal = Ring { ..goal, y: goal.y + dy, radius }.confined()
        }
      }
      :grab_again => {
        tab.pointer_up()
        hand = grab(tab)
        model.goal = model.ring
      }
      :restart => {
        tab.press("r")
        goal = model.goal.map(_ => new_ring)
        model = Model { goal, keys: model.keys, countdown_ticks: 120 }

        // This leaves time for one more step in the countdown.
        model.wait_for(1600ms)
      }
      :pause => {
        for _ in 0..2 { tab.press("escape") }
        model.goal = none
      }
      :mute => tab.press("m")
    }

    model.wait_for(200ms)
    expect model.is_shown_in(tab)
  }

  for arrow in model.keys { tab.key_up(arrow.name) }
  model.keys = Set()
  model.wait_for(600ms)
  expect model.is_shown_in(tab)
}
