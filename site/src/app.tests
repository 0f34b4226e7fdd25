import test_tabs { css, wait }
import ./picture { Picture, shows_ring }
import ./playing { hold, open_game, start_race }

with test_tabs

test "the ring waits over the train while the race is counted in" {
  tab = open_game()
  tab.press("enter")
  expect tab.texts(css(".countdown")) == ["3"]
  hold(tab, "up", 1700ms)
  expect tab.texts(css(".countdown")) == ["1"] and shows_ring(tab, 2.5, 4.5)

  // This is the maroon side of a carriage, 2.76 m below the rings.
  side = Picture(tab).color_at(-2.2, -2.76)
  expect (side.r, side.g, side.b) == (0x43, 0x1b, 0x1f)
  wait(500ms)
  expect tab.count(css(".countdown")) == 0
}

test "behind the menu, the pilot flies out to the open sky" {
  tab = open_game()
  wait(300ms)
  expect tab.color_at(css(".tunnel"), 990.0, 10.0).b < 40
  wait(9s)
  expect tab.color_at(css(".tunnel"), 990.0, 10.0).b > 180
}

test "leaving the tab pauses a race, and Escape carries on" {
  tab = start_race()
  tab.hide()
  tab.show()
  expect tab.is_visible("Carry on")
  tab.press("escape")
  expect not tab.is_visible("Carry on")
  hold(tab, "up", 500ms)
  expect shows_ring(tab, 3.9, 5.9)
}

test "R starts the race again" {
  tab = start_race()
  hold(tab, "up", 500ms)
  tab.press("r")
  wait(200ms)
  expect tab.texts(css(".countdown")) == ["3"] and shows_ring(tab, 2.5, 4.5)
}

test "M turns the sound off, and it stays off after a reload" {
  tab = start_race()
  expect tab.is_visible("Mute")
  tab.press("m")
  tab.reload()
  tab.click("Fly")
  tab.click("Unmute")
  expect tab.is_visible("Mute")
}

test "Escape pauses again after a pause that the button began" {
  tab = start_race()
  tab.click("Pause")
  tab.press("enter")
  wait(600ms)
  tab.press("escape")
  expect tab.is_visible("Carry on")
  tab.press("r")
  expect tab.texts(css(".countdown")) == ["3"] and not tab.is_visible("Carry on")
}

test "a race stays paused while Escape is held down" {
  tab = start_race()
  tab.key_down("escape")
  for _ in 0..3 {
    tab.key_repeat("escape")
    expect tab.is_visible("Carry on")
  }
}

test "in a race or a pause, a key that's held does just what one press does" {
  (control, key) = (each("Pause", "Carry on"), each("escape", "enter", "r", "m"))
  tab = start_race()
  if control == "Carry on" { tab.click("Pause") }
  tab.focus(control)
  before = tab.screen()
  tab.key_down(key)
  expect tab.screen() != before
  for _ in 0..2 {
    wait(800ms)
    held = tab.screen()
    tab.key_repeat(key)
    expect tab.screen() == held
  }
}

// A test's tab has only QWERTY, so this makes its own events. On Colemak, KeyS types an r.
test "on any keyboard, a key that steers is no shortcut, and any other goes by its letter" {
  offered = [pause_command, restart_command, sound_command]
  for place in "ABCDEFGHIJKLMNOPQRSTUVWXYZ".chars {
    for letter in "abcdefghijklmnopqrstuvwxyz".chars {
      expected: Action? = match (place, letter) {
        ('W' | 'A' | 'S' | 'D', _) => none
        (_, 'r') => :restart
        (_, 'm') => :toggle_sound
        else => none
      }

      var keys = shortcuts.Listener()
      event = KeyEvent { code: "Key{place}", key: "{letter}" }
      expect shortcut_for(event, edit keys, offered) == expected
    }
  }
}

test "the menu and the race fit a small phone" {
  tab = open_game()
  tab.resize(320, 568)
  expect not tab.overflows_horizontally(css("main, .title-card"))
  tab.click("Fly")
  expect not tab.overflows_horizontally(css("main, .gauges"))
}

test "nothing breaks when the page is used at random" {
  set_time_limit(3m)
  open_game().run_random_steps(40)
}
