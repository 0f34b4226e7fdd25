// What each key does: it may steer, be a shortcut, or be kept from the browser.
import widgets/shortcuts { Command }
import ./controls
import ./game
import ./speaker

pub type Action = pause | restart | toggle_sound | call_spare

pub const pause_command = Command { id: Action.pause, label: "Pause", keys: "escape" }
pub const restart_command = Command { id: Action.restart, label: "Start again", keys: "r" }
pub const sound_command = Command { id: Action.toggle_sound, label: "Sound on or off", keys: "m" }
const spare_command = Command { id: Action.call_spare, label: "Spare puff", keys: "space" }

live commands: List<Command<Action>> = match game.phase {
  :menu => []
  :flying if game.event == :trial => [pause_command, restart_command, sound_command, spare_command]
  :flying => [pause_command, restart_command, sound_command]
  :paused | :replay => [restart_command, sound_command]
}

var listener = shortcuts.Listener()

// A key that's held acts once, and one that steers does nothing else, whatever letter it types.
fn shortcut_for(
  event: KeyEvent,
  edit keys: shortcuts.Listener,
  offered: [Command<Action>],
) -> Action? {
  if event.repeat or controls.is_steering_key(event) { return none }
  keys.press(event, offered)
}

// Whether the latest key to go down, which is the one that repeats, has been down in a run.
var is_held_from_run = false

// Whether the browser mustn't do its usual job for this key. A key that's held keeps repeating when
// a pause or a result takes the focus, and has to stay as harmless there as it was in the run.
fn is_kept_from_browser(event: KeyEvent) -> Bool {
  would_scroll = controls.is_steering_key(event) and @is_held_from_run
  would_press_button =
    event.key == " " and game.event == :trial and (game.phase == :flying or event.repeat)
  would_close_pause = event.key == "Escape" and event.repeat
  would_scroll or would_press_button or would_close_pause
}

pub fn press(event: KeyEvent) {
  controls.hold_key(event)
  @is_held_from_run = game.phase == :flying or (event.repeat and @is_held_from_run)
  if is_kept_from_browser(event) { event.prevent_default() }

  match shortcut_for(event, edit @listener, @commands) else return {
    :pause => game.pause()
    :restart => game.start(game.course)
    :toggle_sound => speaker.toggle()
    :call_spare => game.call_spare()
  }
}

pub fn release(event: KeyEvent) {
  controls.let_go_of_key(event, game.run.now.player)

  // Some browsers press a button when Space is let go, whatever was done as it went down.
  if event.key == " " and is_kept_from_browser(event) { event.prevent_default() }
}
