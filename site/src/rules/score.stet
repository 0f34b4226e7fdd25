// Which of two races was the better.
import json { Json }
import ./course { Course }
import ./goal { Goal, Stars, stars_of }
import ./run { Run }

pub data Score { stars: Stars, ticks: Int }
pub Score is Json

// Only a race has one of these. A trial has a TrialScore.
pub fn Score.of(run: Run) -> Score? {
  claim (result is not none) == (run.event == :race and run.is_ring_out(run.last_flown_tick()))
  claim if result is some(score) {
    score.stars
        == [Goal.escape, Goal.clear_gates, Goal.beat_engine].count(goal => goal.is_met_by(run))
      and score.ticks == run.last_flown_tick()
  }

  if run.event != :race { return none }
  Score { stars: try stars_of(run), ticks: try run.ending?.tick }
}

// Stars come before time, so that skipping the gates can't set a record.
pub fn Score.beats(self, best: Score?) -> Bool {
  other = best else return true
  @stars > other.stars or (@stars == other.stars and @ticks < other.ticks)
}

// The best score in each tunnel, by the tunnel's name.
pub data Bests { scores: Map<Text, Score> = Map() }
pub Bests is Json { is_saved = true }

data UnreadBests { scores: Map<Text, json.RawJson> = Map() }
UnreadBests is Json

pub fn Bests.from_saved(text: Str) -> Bests? {
  if json.try_decode<Bests>(text) is some(whole) { return whole }
  Bests { scores: try readable_scores<Score>(text) }
}

// Each score is read by itself, so that a damaged one doesn't take the others with it.
pub fn readable_scores<S: Json + Owned>(text: Str) -> Map<Text, S>? {
  unread = try json.try_decode<UnreadBests>(text)
  var scores = Map<Text, S>()
  for name, entry in unread.scores {
    if json.try_decode<S>(entry.text()) is some(score) { scores[name] = score }
  }

  scores
}

pub fn Bests.best_in(self, course: Course) -> Score? { @scores.get(course.name) }

// Keeps a race's score if it's a new best, and returns whether it is.
pub fn Bests.enter(edit self, run: Run) -> Bool {
  claim result == (Score.of(run) is some(score) and score.beats(old @best_in(run.course)))

  // A trial never touches a race's record.
  claim if run.event == :trial { not result and identical(self, old self) }

  // A run counts in the tunnel where it was flown, and in no other.
  claim every course: Course {
    @best_in(course)
      == if result and course == run.course { Score.of(run) } else { (old self).best_in(course) }
  }

  // No race ever costs the player a star that they've earned, in this tunnel or another. A best
  // time only gets slower in return for more stars.
  claim every name, before in old @scores {
    @scores.get(name) is some(after)
      and after.stars >= before.stars
      and not before.beats(after)
      and (after.ticks <= before.ticks or after.stars > before.stars)
  }

  claim if Score.of(run) is some(score) { not score.beats(@best_in(run.course)) }

  // Whatever `beats` says, a run is never passed over for a worse record, or for none.
  claim if Score.of(run) is some(score) {
    @scores.get(run.course.name) is some(best)
      and best.stars >= score.stars
      and (best.ticks <= score.ticks or best.stars > score.stars)
  }

  score = Score.of(run) else return false
  is_best = score.beats(@best_in(run.course))
  if is_best { @scores[run.course.name] = score }
  is_best
}
