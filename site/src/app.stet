// A race in which the player flies a steam ring out of a railway tunnel.
import icons { Icon }
import widgets/dialog
import widgets/shortcuts { Command }
import widgets/tooltips
import ./controls
import ./dashboard
import ./game
import ./menu { ControlsGuide, Menu }
import ./notices { Notices }
import ./replay { ReplayControls }
import ./results { Results }
import ./stage { Stage }

type Action = pause | restart

const pause_command = Command { id: Action.pause, label: "Pause", keys: "escape" }
const restart_command = Command { id: Action.restart, label: "Start again", keys: "r" }

live commands: List<Command<Action>> = match game.phase {
  :menu => []
  :racing => [pause_command, restart_command]
  :paused | :replay => [restart_command]
}

var listener = shortcuts.Listener()

fn press_key(event: KeyEvent) {
  if game.phase == :racing { controls.press_key(event) }
  match @listener.press(event, @commands) else return {
    :pause => game.pause()
    :restart => game.start(game.course)
  }
}

view Page() {
  <main class="dark" on.keydown={press_key(event)} on.keyup={controls.release_key(event)}>
    if game.phase != :menu { <TopBar/> }
    <div class="stage">
      <Stage/>
      if game.phase != :menu { <Notices/> }
    </div>
    match game.phase {
      :menu => <Menu/>
      :racing => {}
      :paused => <PauseDialog/>
      :replay => <div class="deck">
        if game.race.ending is some(ending) { <Results ending={ending}/> }
        <ReplayControls/>
      </div>
    }
    <tooltips.Tooltips/>
  </main>
}

view TopBar() {
  <header class="top-bar">
    <h1 class="wide-only">{game.course.title}</h1>
    <dashboard.Gauges/>
    <button
      class="ghost icon"
      aria-label="Pause"
      data-tip="Pause"
      data-tip-keys="Esc"
      disabled={game.phase == :replay}
      on.click={game.pause()}
    >
      <Icon name={icons.pause}/>
    </button>
  </header>
  <dashboard.Route/>
}

view PauseDialog() {
  <dialog.Dialog aria-label="Paused" on.close={game.resume()} on.keydown={press_key(event)}>
    <h2>"Held at the signal"</h2>
    <ControlsGuide/>
    <shortcuts.Sheet commands={[pause_command, restart_command]}/>
    <footer class="row">
      <button on.click={game.show_menu(game.course)}>"Menu"</button>
      <button on.click={game.start(game.course)}>"Start again"</button>
      <button class="primary" autofocus on.click={game.resume()}>"Carry on"</button>
    </footer>
  </dialog.Dialog>
}
