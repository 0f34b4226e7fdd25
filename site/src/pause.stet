// The dialog that's open while a run is paused.
import widgets/dialog
import widgets/shortcuts
import ./game
import ./keyboard { pause_command, restart_command, sound_command }
import ./menu { ControlsGuide }

// A keydown never leaves a dialog, so this passes its own on, and R and M work in the pause.
pub view PauseDialog() {
  <dialog.Dialog aria-label="Paused" on.close={game.resume()} on.keydown={keyboard.press(event)}>
    <h2>"Paused"</h2>
    <ControlsGuide/>
    <shortcuts.Sheet commands={[pause_command, restart_command, sound_command]}/>
    <footer class="row">
      <button on.click={game.show_menu(game.course)}>"Menu"</button>
      <button on.click={game.start(game.course)}>"Start again"</button>
      <button class="primary" autofocus on.click={game.resume()}>"Carry on"</button>
    </footer>
  </dialog.Dialog>
}
