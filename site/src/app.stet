// A race in which the player flies a steam ring out of a railway tunnel.
import icons { Icon }
import widgets/dialog
import widgets/shortcuts { Command }
import ./controls
import ./dashboard
import ./game
import ./menu { ControlsGuide, Menu }
import ./stage { Stage }

type Action = pause | restart

const commands: List<Command<Action>> = [
  Command { id: Action.pause, label: "Pause", keys: "escape" },
  Command { id: Action.restart, label: "Start again", keys: "r" },
]

var listener = shortcuts.Listener()

fn press_key(event: KeyEvent) {
  if game.phase == :racing { controls.press_key(event) }
  match @listener.press(event, commands) else return {
    :pause => game.pause()
    :restart => game.start()
  }
}

view Page() {
  <main class="dark" on.keydown={press_key(event)} on.keyup={controls.release_key(event)}>
    if game.phase != :menu { <TopBar/> }
    <div class="stage">
      <Stage/>
      if game.phase == :racing {
        <dashboard.Countdown/>
        <dashboard.Lesson/>
      }
      if game.phase != :menu { <dashboard.Notices/> }
    </div>
    match game.phase {
      :menu => <Menu/>
      :racing => {}
      :paused => <PauseDialog/>
    }
  </main>
}

view TopBar() {
  <header class="top-bar">
    <h1 class="wide-only">{game.course.title}</h1>
    <dashboard.Gauges/>
    <button class="ghost icon" aria-label="Pause" on.click={game.pause()}>
      <Icon name={icons.pause}/>
    </button>
  </header>
  <dashboard.Route/>
}

view PauseDialog() {
  <dialog.Dialog aria-label="Paused" on.close={game.resume()}>
    <h2>"Held at the signal"</h2>
    <ControlsGuide/>
    <shortcuts.Sheet commands={commands}/>
    <footer class="row">
      <button on.click={game.show_menu(game.course)}>"Tunnels"</button>
      <button on.click={game.start()}>"Start again"</button>
      <button class="primary" autofocus on.click={game.resume()}>"Carry on"</button>
    </footer>
  </dialog.Dialog>
}
