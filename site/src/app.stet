// A race in which the player flies a steam ring out of a railway tunnel.
import icons { Icon }
import widgets/dialog
import widgets/shortcuts { Command }
import ./controls
import ./dashboard
import ./game
import ./stage { Stage }

type Action = pause | restart

const commands: List<Command<Action>> = [
  Command { id: Action.pause, label: "Pause", keys: "escape" },
  Command { id: Action.restart, label: "Start again", keys: "r" },
]

var listener = shortcuts.Listener()

fn press_key(event: KeyEvent) {
  if game.phase == :racing { controls.press_key(event) }
  match @listener.press(event, commands) else return {
    :pause => game.pause()
    :restart => game.start()
  }
}

view Page() {
  <main class="dark" on.keydown={press_key(event)} on.keyup={controls.release_key(event)}>
    if game.phase != :menu { <TopBar/> }
    <div class="stage">
      <Stage/>
      match game.phase {
        :menu => <button class="menu" autofocus on.click={game.start()}>"Fly"</button>
        :racing => {
          <dashboard.Countdown/>
          <dashboard.Lesson/>
          <dashboard.Notices/>
        }
        :paused => <PauseDialog/>
      }
    </div>
  </main>
}

view TopBar() {
  <header class="top-bar">
    <h1 class="wide-only">{game.course.title}</h1>
    <dashboard.Gauges/>
    <button class="ghost icon" aria-label="Pause" on.click={game.pause()}>
      <Icon name={icons.pause}/>
    </button>
  </header>
  <dashboard.Route/>
}

view PauseDialog() {
  <dialog.Dialog aria-label="Paused" on.close={game.resume()}>
    <h2>"Held at the signal"</h2>
    <shortcuts.Sheet commands={commands}/>
    <footer class="row">
      <button on.click={game.show_menu(game.course)}>"Tunnels"</button>
      <button on.click={game.start()}>"Start again"</button>
      <button class="primary" autofocus on.click={game.resume()}>"Carry on"</button>
    </footer>
  </dialog.Dialog>
}
