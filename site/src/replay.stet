// The controls of the slow-motion replay, whose slider lies over the run's braid.
import browser
import icons { Icon }
import ./game
import ./paint/braid_chart
import ./rules/film { Pace }

fn keep_painted(canvas: HTMLCanvasElement) {
  ResizeObserver(_ => braid_chart.paint(canvas, game.run)).observe(canvas)
}

pub view ReplayControls() {
  live play_label = if game.is_replaying { "Pause the replay" } else { "Play the replay" }

  <section class="replay" aria-label="Replay">
    <div class="transport">
      <button
        class="icon small"
        aria-label={@play_label}
        data-tip={@play_label}
        on.click={game.toggle_replay()}
      >
        <Icon name={if game.is_replaying { icons.pause } else { icons.play }}/>
      </button>
      <div class="segmented" role="group" aria-label="Replay speed">
        for pace in Pace.all {
          <button class="small" aria-pressed={pace == game.pace} on.click={game.set_pace(pace)}>
            {pace.label}
          </button>
        }
      </div>
      <p class="muted">
        "Each strand is a ring, with the leader on top. Beads are your threadings."
        if game.event == :trial { " Pink diamonds are leaps." }
      </p>
    </div>
    <div class="timeline">
      <canvas
        class="braid"
        role="img"
        aria-label="The order of the rings through the race"
        on.mount={keep_painted(element)}
      ></canvas>
      <input
        type="range"
        aria-label="Replay position"
        min="0"
        max={game.run.film.last_tick()}
        value={game.moment.to_int_clamped()}
        on.input={game.seek(value)}
      />
    </div>
  </section>
}
