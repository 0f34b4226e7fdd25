// The stars that a race earns, and which of two races was the better.
import json { Json }
import ./course { Course }
import ./race { Race }

pub table Goal | label: Str {
  escape       | "Reach daylight"
  clear_gates  | "Clear every gate"
  beat_engine  | "Beat the engine"
}

// A ring that fades in the tunnel earns nothing.
pub fn Goal.is_met_by(self, race: Race) -> Bool {
  spec is_out = race.is_ring_out(race.last_raced_tick())
  claim result
    == (is_out and match self {
      :escape => true
      :clear_gates => every i, gate in race.course.gates() {
        race.arrivals.get(i) is some(arrival) and gate.judge(arrival.ring) == :cleared
      }
      :beat_engine => race.is_chimney_inside(race.last_raced_tick())
    })

  outcome = race.ending?.outcome else return false
  if outcome == :faded { return false }

  match self {
    :escape => true
    :clear_gates => race.gates_cleared() == race.course.gates().size
    :beat_engine => outcome == :beat_engine
  }
}

pub type Stars = Int where 1 <= it <= 3

pub data Score { stars: Stars, ticks: Int }
pub Score is Json

pub fn Score.of(race: Race) -> Score? {
  claim (result is not none) == race.is_ring_out(race.last_raced_tick())
  claim if result is some(score) {
    score.stars == Goal.all.count(goal => goal.is_met_by(race))
      and score.ticks == race.last_raced_tick()
  }

  stars = try Stars.of(Goal.all.count(goal => goal.is_met_by(race)))
  Score { stars, ticks: try race.ending?.tick }
}

// Stars come before time, so that skipping the gates can't set a record.
pub fn Score.beats(self, best: Score?) -> Bool {
  other = best else return true
  @stars > other.stars or (@stars == other.stars and @ticks < other.ticks)
}

// The best score in each tunnel, by the tunnel's name.
pub data Bests { scores: Map<Text, Score> = Map() }
pub Bests is Json { is_saved = true }

data UnreadBests { scores: Map<Text, json.RawJson> = Map() }
UnreadBests is Json

pub fn Bests.from_saved(text: Str) -> Bests? {
  if json.try_decode<Bests>(text) is some(whole) { return whole }

  // Each score is read by itself, so that a damaged one doesn't take the others with it.
  unread = try json.try_decode<UnreadBests>(text)
  var bests = Bests {}
  for name, entry in unread.scores {
    if json.try_decode<Score>(entry.text()) is some(score) { bests.scores[name] = score }
  }

  bests
}

pub fn Bests.best_in(self, course: Course) -> Score? { @scores.get(course.name) }

// Keeps a race's score if it's a new best, and returns whether it is.
pub fn Bests.enter(edit self, race: Race) -> Bool {
  claim result == (Score.of(race) is some(score) and score.beats(old @best_in(race.course)))

  // A run counts in the tunnel where it was flown, and in no other.
  claim every course: Course {
    @best_in(course)
      == if result and course == race.course { Score.of(race) } else { (old self).best_in(course) }
  }

  // No race ever costs the player a star that they've earned, in this tunnel or another. A best
  // time only gets slower in return for more stars.
  claim every name, before in old @scores {
    @scores.get(name) is some(after)
      and after.stars >= before.stars
      and not before.beats(after)
      and (after.ticks <= before.ticks or after.stars > before.stars)
  }

  claim if Score.of(race) is some(score) { not score.beats(@best_in(race.course)) }

  // Whatever `beats` says, a run is never passed over for a worse record, or for none.
  claim if Score.of(race) is some(score) {
    @scores.get(race.course.name) is some(best)
      and best.stars >= score.stars
      and (best.ticks <= score.ticks or best.stars > score.stars)
  }

  score = Score.of(race) else return false
  is_best = score.beats(@best_in(race.course))
  if is_best { @scores[race.course.name] = score }
  is_best
}
