// A game in which the player flies a steam ring out of a railway tunnel. This lays out the page.
import widgets/tooltips
import ./game
import ./keyboard
import ./menu { Menu }
import ./notices { Notices }
import ./pause { PauseDialog }
import ./replay { ReplayControls }
import ./results { Results }
import ./rules/run { Run }
import ./speaker { Sound, WebAudio }
import ./stage { Stage }
import ./top_bar { TopBar }

with Sound = WebAudio {}

// No sound is started without the check for mute.
claim never uses Sound.start except [speaker.play]

// No spare puff is called without the check for the countdown and the pause, so none by the pilot.
claim never uses Run.call_spare except [game.call_spare]

view Page() {
  <main class="dark" on.keydown={keyboard.press(event)} on.keyup={keyboard.release(event)}>
    if game.phase != :menu { <TopBar/> }
    <div class="stage">
      <Stage/>
      if game.phase != :menu { <Notices/> }
    </div>
    match game.phase {
      :menu => <Menu/>
      :flying => {}
      :paused => <PauseDialog/>
      :replay => <div class="deck">
        if game.run.ending is some(ending) { <Results ending={ending}/> }
        <ReplayControls/>
      </div>
    }
    <tooltips.Tooltips/>
  </main>
}
