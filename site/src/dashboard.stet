// The gauges above the tunnel.
import icons { Icon }
import ./game
import ./rules/outline { meters }
import ./rules/readings { time_of }

const low_steam_percent = 20

pub view Gauges() {
  <dl class="gauges" class.trial={game.event == :trial}>
    <div class="steam" class.low={game.readings.steam_percent <= low_steam_percent}>
      <dt>"Steam"</dt>
      <dd>
        <progress aria-label="Steam" max="100" value={game.readings.steam_percent}></progress>
        "{game.readings.steam_percent}%"
      </dd>
    </div>
    <div class="wide-only"><dt>"Speed"</dt><dd>"{game.readings.kilometers_per_hour} km/h"</dd></div>
    <div>
      <dt>"Threadings"</dt>
      <dd class="tally" key={game.readings.threadings}>"{game.readings.threadings}"</dd>
    </div>
    <div>
      <dt>"Gates"</dt>
      <dd>"{game.readings.gates_cleared} of {game.course.gates().size}"</dd>
    </div>
    match game.event {
      :race => <div class="wide-only"><dt>"Engine"</dt><dd>{game.readings.engine_gap()}</dd></div>
      :trial => <div>
        <dt>"Points"</dt>
        <dd class="points" key={game.readings.points}>"{game.readings.points}"</dd>
      </div>
    }
    <div><dt>"Time"</dt><dd>{time_of(game.tick)}</dd></div>
  </dl>
}

fn percent_along(distance: F64) -> F64 { min(distance / game.course.length, 1.0) * 100.0 }

// The whole tunnel as a line, with its gates, the engine and the player's ring.
pub view Route() {
  live verdicts = game.run.arrivals_by(game.tick).map(arrival => arrival.verdict())

  <div class="route" aria-hidden="true">
    for i, gate in game.course.gates() key i {
      <span
        class="gate {gate.kind.name}"
        class.cleared={@verdicts.get(i) == :cleared}
        class.missed={@verdicts.get(i) is some(verdict) and verdict != :cleared}
        style.left="{percent_along(meters(gate.x))}%"
      ></span>
    }
    <span class="engine" style.left="{percent_along(game.readings.engine_distance)}%">
      <Icon name={icons.train_front}/>
    </span>
    <span class="player" style.left="{percent_along(game.readings.distance)}%"></span>
  </div>
}
