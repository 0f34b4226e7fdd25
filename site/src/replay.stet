// The controls of the slow-motion replay.
import icons { Icon }
import ./game
import ./rules/film { Pace }

pub view ReplayControls() {
  live play_label = if game.is_replaying { "Pause the replay" } else { "Play the replay" }

  <section class="replay" aria-label="Replay">
    <div class="transport">
      <button
        class="icon small"
        aria-label={@play_label}
        data-tip={@play_label}
        on.click={game.toggle_replay()}
      >
        <Icon name={if game.is_replaying { icons.pause } else { icons.play }}/>
      </button>
      <div class="segmented" role="group" aria-label="Replay speed">
        for pace in Pace.all {
          <button class="small" aria-pressed={pace == game.pace} on.click={game.set_pace(pace)}>
            {pace.label}
          </button>
        }
      </div>
      <p class="muted">"Slow motion"</p>
    </div>
    <div class="timeline">
      <input
        type="range"
        aria-label="Replay position"
        min="0"
        max={game.race.film.last_tick()}
        value={game.moment.to_int_clamped()}
        on.input={game.seek(value)}
      />
    </div>
  </section>
}
