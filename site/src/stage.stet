// The canvas that shows the tunnel.
import browser
import ./controls
import ./game
import ./paint/scene { Shot, Stamps }

// A hidden tab gets no frames, so a longer gap than this counts as no more.
const longest_frame_ms = 125.0

// The menu covers the left of the picture, and a player needs to see ahead.
table shot_for(phase: game.Phase) -> Shot {
  :menu              => Shot { across: 0.6, strand_ticks: 200, points_side: 1.0 }
  :flying or :paused => Shot { across: 0.3, strand_ticks: 50 }
  :replay            => Shot { across: 0.6, strand_ticks: 600, is_dimmed: true }
}

fn animate(canvas: HTMLCanvasElement) {
  var stamps = Stamps(game.course)
  var last_frame = await Window.next_frame()
  loop {
    now = await Window.next_frame()
    game.pass_time(min(now - last_frame, longest_frame_ms) / 1000.0)
    last_frame = now
    if stamps.course != game.course { stamps = Stamps(game.course) }
    scene.paint(canvas, stamps, game.run, game.moment, shot_for(game.phase))
  }
}

pub view Stage() {
  <canvas
    class="tunnel"
    role="img"
    aria-label="The tunnel"
    on.pointerdown={controls.start_drag(event, game.run.now.player)}
    on.pointermove={controls.move_drag(event)}
    on.pointerup={controls.end_drag(event)}
    on.pointercancel={controls.end_drag(event)}
    on.mount={await animate(element)}
  ></canvas>
}
