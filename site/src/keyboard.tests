import test_tabs { css, wait }
import ./picture { shows_ring }
import ./playing { hold, start_race }

with test_tabs

test "R starts the race again" {
  tab = start_race()
  hold(tab, "up", 500ms)
  tab.press("r")
  wait(200ms)
  expect tab.texts(css(".countdown")) == ["3"] and shows_ring(tab, 2.5, 4.5)
}

test "M turns the sound off, and it stays off after a reload" {
  tab = start_race()
  expect tab.is_visible("Mute")
  tab.press("m")
  tab.reload()
  tab.click("Fly")
  tab.click("Unmute")
  expect tab.is_visible("Mute")
}

test "Escape pauses again after a pause that the button began" {
  tab = start_race()
  tab.click("Pause")
  tab.press("enter")
  wait(600ms)
  tab.press("escape")
  expect tab.is_visible("Carry on")
  tab.press("r")
  expect tab.texts(css(".countdown")) == ["3"] and not tab.is_visible("Carry on")
}

test "a race stays paused while Escape is held down" {
  tab = start_race()
  tab.key_down("escape")
  for _ in 0..3 {
    tab.key_repeat("escape")
    expect tab.is_visible("Carry on")
  }
}

test "in a race or a pause, a key that's held does just what one press does" {
  (control, key) = (each("Pause", "Carry on"), each("escape", "enter", "r", "m"))
  tab = start_race()
  if control == "Carry on" { tab.click("Pause") }
  tab.focus(control)
  before = tab.screen()
  tab.key_down(key)
  expect tab.screen() != before
  for _ in 0..2 {
    wait(800ms)
    held = tab.screen()
    tab.key_repeat(key)
    expect tab.screen() == held
  }
}

// A test's tab has only QWERTY, so this makes its own events. On Colemak, KeyS types an r.
test "on any keyboard, a key that steers is no shortcut, and any other goes by its letter" {
  offered = [pause_command, restart_command, sound_command]
  for place in "ABCDEFGHIJKLMNOPQRSTUVWXYZ".chars {
    for letter in "abcdefghijklmnopqrstuvwxyz".chars {
      expected: Action? = match (place, letter) {
        ('W' | 'A' | 'S' | 'D', _) => none
        (_, 'r') => :restart
        (_, 'm') => :toggle_sound
        else => none
      }

      var keys = shortcuts.Listener()
      event = KeyEvent { code: "Key{place}", key: "{letter}" }
      expect shortcut_for(event, edit keys, offered) == expected
    }
  }
}
