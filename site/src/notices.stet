// The words that are laid over the tunnel.
import ./game
import ./rules/race { Arrival, Outcome }

// What the first tunnel teaches, by how many meters have been flown.
table lesson_at(distance: Int) -> Str? {
  0..=27   => "You're the gold ring. Tighten it with → or by dragging right, and fly through the puffs."
  28..=49  => "Keep your whole ring inside a hoop's beam. Use ↑ ↓ or drag."
  50..=69  => "Each threading slings you on, and tops up your steam."
  70..=94  => "A signal wants your top in one beam and your bottom in the other. Widen with ← or drag left."
  95..=119 => "Caught in a leapfrog? Keep tightening to break free."
  else     => none
}

table banner(outcome: Outcome) -> Str {
  :beat_engine     => "First out!"
  :followed_engine => "Daylight!"
  :faded           => "Out of steam"
}

pub view Notices() {
  live is_steering = game.phase == :racing and game.race.ending is none
  live lesson = lesson_at(game.readings.distance.to_int_clamped())

  if game.phase == :replay {
    <p class="caption corner">"Slow-motion replay"</p>
  } else if game.race.ending is some(ending) {
    <p class="banner">{banner(ending.outcome)}</p>
  } else if game.countdown > 0 {
    <p class="banner countdown" key={game.countdown}>"{game.countdown}"</p>
  }
  if @is_steering and game.course == :primrose and @lesson is some(lesson) {
    <p class="caption lesson">{lesson}</p>
  }
  <div class="notices">
    <div role="status">
      if game.readings.latest_arrival is some(arrival) {
        <Verdict arrival={arrival} key={arrival.tick}/>
      }
    </div>
    if @is_steering and game.readings.advice is some(advice) { <p class="advice">{advice}</p> }
  </div>
}

view Verdict(arrival: Arrival) {
  <p class={if arrival.verdict() == :cleared { "cleared" } else { "missed" }}>
    "{arrival.gate.kind.label} {arrival.verdict().words()}"
  </p>
}
