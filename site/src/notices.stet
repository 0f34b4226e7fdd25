// The words that are laid over the tunnel.
import browser
import ./game
import ./paint/camera
import ./rules/event { Event }
import ./rules/run { Arrival, Outcome }

// What the first tunnel teaches, by how many meters have been flown.
table tip_at(event: Event, distance: Int) -> Str? {
  :race  | 0..=27   => "You're the gold ring. Tighten it with → or by dragging right, and fly through the puffs."
  :trial | 0..=17   => "You're the gold ring. Tighten it with → or by dragging right, and fly through a puff. Space calls one spare puff."
  :trial | 18..=37  => "Widen with ← to let the marked puff through, then go through it again. Each swap is a leap."
  _      | 28..=49  => "Keep your whole ring inside a hoop's beam. Use ↑ ↓ or drag."
  :race  | 50..=69  => "Each threading slings you on, and tops up your steam."
  :trial | 50..=69  => "Only leaps bring steam. In a row with one puff, they score 1, 2, 3, 4 and then 5 each."
  _      | 70..=94  => "A signal wants your top in one beam and your bottom in the other. Widen with ← or drag left."
  :race  | 95..=119 => "Caught in a leapfrog? Keep tightening to break free."
  :trial | 95..=119 => "A missed gate ends every chain of leaps. Get out with 50 points for a star."
  _      | _        => none
}

table banner(event: Event, outcome: Outcome) -> Str {
  _     | :faded       => "Out of steam"
  :race | :beat_engine => "First out!"
  _     | _            => "Daylight!"
}

pub view Notices() {
  live is_steering = game.phase == :flying and game.run.ending is none
  live tip = tip_at(game.event, game.readings.distance.to_int_clamped())

  if game.run.ending is some(ending) {
    if game.phase != :replay { <p class="banner">{banner(game.event, ending.outcome)}</p> }
  } else if game.countdown > 0 {
    <p class="banner countdown" key={game.countdown}>"{game.countdown}"</p>
  }
  <div
    class="below-floor"
    style.--least-width="{camera.least_width}"
    style.--least-height="{camera.least_height}"
    style.--highest="{camera.highest}"
    style.--share-above="{camera.share_above}"
  >
    <div class="notices">
      <div role="status">
        if game.readings.latest_arrival is some(arrival) {
          <Verdict arrival={arrival} key={arrival.tick}/>
        }
      </div>
      if @is_steering and game.readings.advice is some(advice) { <p class="advice">{advice}</p> }
      if @is_steering and game.readings.hint is some(hint) { <p class="hint">{hint}</p> }
    </div>
    if @is_steering and game.course == :primrose and @tip is some(tip) {
      <Tip words={tip}/>
    }
    if game.phase == :replay { <p class="replay-label">"Slow-motion replay"</p> }
  </div>
}

// The tip needs this many pixels between it and the notices above it.
const least_gap = 2

// A tip that gives way keeps its place unseen, so that it can tell when there's room again.
view Tip(words: Str) {
  var gives_way = false

  fn watch_room(tip: HTMLElement) {
    room = tip.parent_element else panic("the tip is below the floor")
    notices = tip.previous_element_sibling?.as<HTMLElement>() else panic("it follows the notices")
    observer = ResizeObserver(_ => {
      @gives_way = tip.offset_top - (notices.offset_top + notices.offset_height) < least_gap
    })

    for element in [room, notices, tip] { observer.observe(element) }
  }

  <p class="tip" class.gives-way={@gives_way} on.mount={watch_room(element)}>{words}</p>
}

view Verdict(arrival: Arrival) {
  <p class={if arrival.verdict() == :cleared { "cleared" } else { "missed" }}>
    "{arrival.gate.kind.label} {arrival.verdict().words()}"
  </p>
}
