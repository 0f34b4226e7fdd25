// The bar above the tunnel, with the gauges and the buttons that show during a run.
import icons { Icon }
import ./dashboard
import ./game
import ./spare_puff { SpareButton }
import ./speaker
import ./tap_button { TapButton }

pub view TopBar() {
  <header class="top-bar">
    <h1 class="wide-only">{game.course.title}</h1>
    <dashboard.Gauges/>
    <Buttons/>
  </header>
  <dashboard.Route/>
}

// These have no tooltips, since one that's open would take the Escape that should pause the run.
view Buttons() {
  <div class="bar-buttons">
    if game.event == :trial { <SpareButton/> }
    <TapButton
      aria-label={if speaker.is_on { "Mute" } else { "Unmute" }}
      on.press={speaker.toggle()}
    >
      <Icon name={if speaker.is_on { icons.volume_2 } else { icons.volume_x }}/>
    </TapButton>
    <TapButton aria-label="Pause" disabled={game.phase == :replay} on.press={game.pause()}>
      <Icon name={icons.pause}/>
    </TapButton>
  </div>
}
