// A game in which the player flies a steam ring out of a railway tunnel.
import browser
import icons { Icon }
import widgets/dialog
import widgets/shortcuts { Command }
import widgets/tooltips
import ./controls
import ./dashboard
import ./game
import ./menu { ControlsGuide, Menu }
import ./notices { Notices }
import ./replay { ReplayControls }
import ./results { Results }
import ./rules/run { Run }
import ./speaker { Sound, WebAudio }
import ./stage { Stage }

with Sound = WebAudio {}

// No sound is started without the check for mute.
claim never uses Sound.start except [speaker.play]

// No spare puff is called without the check for the countdown and the pause, so none by the pilot.
claim never uses Run.call_spare except [game.call_spare]

type Action = pause | restart | toggle_sound | call_spare

const pause_command = Command { id: Action.pause, label: "Pause", keys: "escape" }
const restart_command = Command { id: Action.restart, label: "Start again", keys: "r" }
const sound_command = Command { id: Action.toggle_sound, label: "Sound on or off", keys: "m" }
const spare_command = Command { id: Action.call_spare, label: "Spare puff", keys: "space" }

live commands: List<Command<Action>> = match game.phase {
  :menu => []
  :flying if game.event == :trial => [pause_command, restart_command, sound_command, spare_command]
  :flying => [pause_command, restart_command, sound_command]
  :paused | :replay => [restart_command, sound_command]
}

var listener = shortcuts.Listener()

// A key that's held acts once, and one that steers does nothing else, whatever letter it types.
fn shortcut_for(
  event: KeyEvent,
  edit keys: shortcuts.Listener,
  offered: [Command<Action>],
) -> Action? {
  if event.repeat or controls.is_steering_key(event) { return none }
  keys.press(event, offered)
}

// In a trial, Space presses no button. Nor does it by being held until the result takes the focus.
fn keep_space_from_buttons(event: KeyEvent) {
  if event.key == " " and game.event == :trial and (game.phase == :flying or event.repeat) {
    event.prevent_default()
  }
}

// Whether the key that's repeating has been down in a run.
var is_held_from_run = false

// A key that steers scrolls nothing. Nor does it by being held until the result takes the focus.
fn keep_steering_from_scrolling(event: KeyEvent) {
  @is_held_from_run = game.phase == :flying or (event.repeat and @is_held_from_run)
  if @is_held_from_run and controls.is_steering_key(event) { event.prevent_default() }
}

fn press_key(event: KeyEvent) {
  controls.press_key(event)
  keep_space_from_buttons(event)
  keep_steering_from_scrolling(event)

  // The browser itself would close the pause on a repeat of Escape.
  if event.repeat and event.key == "Escape" { event.prevent_default() }

  match shortcut_for(event, edit @listener, @commands) else return {
    :pause => game.pause()
    :restart => game.start(game.course)
    :toggle_sound => speaker.toggle()
    :call_spare => game.call_spare()
  }
}

// Some browsers press a button when Space is let go, whatever was done as it went down.
fn release_key(event: KeyEvent) {
  controls.release_key(event, game.run.now.player)
  keep_space_from_buttons(event)
}

view Page() {
  <main class="dark" on.keydown={press_key(event)} on.keyup={release_key(event)}>
    if game.phase != :menu { <TopBar/> }
    <div class="stage">
      <Stage/>
      if game.phase != :menu { <Notices/> }
    </div>
    match game.phase {
      :menu => <Menu/>
      :flying => {}
      :paused => <PauseDialog/>
      :replay => <div class="deck">
        if game.run.ending is some(ending) { <Results ending={ending}/> }
        <ReplayControls/>
      </div>
    }
    <tooltips.Tooltips/>
  </main>
}

view TopBar() {
  <header class="top-bar">
    <h1 class="wide-only">{game.course.title}</h1>
    <dashboard.Gauges/>
    <Buttons/>
  </header>
  <dashboard.Route/>
}

// These have no tooltips, since one that's open would take the Escape that should pause the run.
view Buttons() {
  <div class="bar-buttons">
    if game.event == :trial { <SpareButton/> }
    <TapButton
      aria-label={if speaker.is_on { "Mute" } else { "Unmute" }}
      on.press={speaker.toggle()}
    >
      <Icon name={if speaker.is_on { icons.volume_2 } else { icons.volume_x }}/>
    </TapButton>
    <TapButton aria-label="Pause" disabled={game.phase == :replay} on.press={game.pause()}>
      <Icon name={icons.pause}/>
    </TapButton>
  </div>
}

fn is_lifted_from(touch: Touch, button: HTMLButtonElement) -> Bool {
  box = button.get_bounding_client_rect()
  box.left <= touch.client_x <= box.right and box.top <= touch.client_y <= box.bottom
}

// A finger makes no click while another is steering. So this acts as a finger lifts from it, and
// stops the click that a lone finger would then make.
view TapButton(children: view(), on.press, ...button) {
  fn heed_fingers(button: HTMLButtonElement) {
    button.on_touchend(event => {
      if not button.disabled and event.changed_touches.any(touch => is_lifted_from(touch, button)) {
        event.prevent_default()
        on.press()
      }
    })
  }

  <button class="ghost icon" on.click={on.press()} on.mount={heed_fingers(element)} ...>
    children()
  </button>
}

// This acts as soon as it's pressed, by any finger. The click that may follow finds the puff used.
view SpareButton() {
  <button
    class="spare"
    aria-keyshortcuts="Space"
    disabled={not game.can_call_spare}
    on.pointerdown={if event.button == 0 { game.call_spare() }}
    on.click={game.call_spare()}
  >
    "Spare puff"
  </button>
}

view PauseDialog() {
  <dialog.Dialog aria-label="Paused" on.close={game.resume()} on.keydown={press_key(event)}>
    <h2>"Paused"</h2>
    <ControlsGuide/>
    <shortcuts.Sheet commands={[pause_command, restart_command, sound_command]}/>
    <footer class="row">
      <button on.click={game.show_menu(game.course)}>"Menu"</button>
      <button on.click={game.start(game.course)}>"Start again"</button>
      <button class="primary" autofocus on.click={game.resume()}>"Carry on"</button>
    </footer>
  </dialog.Dialog>
}
