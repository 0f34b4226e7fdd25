// One event's records, and how they're read back from saved text.
import json { Json }
import ./course { Course }
import ./run { Run }
import ./score { Score }

// The best score in each tunnel, by the tunnel's name. Only the methods ask that S is a Score, or
// saved/ would keep a copy of all the rules that a score is worked out by.
pub data Bests<S> { scores: Map<Text, S> = Map() }
pub Bests<S: Json> is Json { is_saved = true }

pub fn Bests.best_in<S: Score>(self, course: Course) -> S? { @scores.get(course.name) }

// Keeps a run's score if it's a new best, and returns whether it is.
pub fn Bests.enter<S: Score>(edit self, run: Run) -> Bool {
  claim result == (S.of(run) is some(score) and score.beats(old @best_in(run.course)))

  // A run never touches the other event's records.
  claim if run.event != S.event { not result and identical(self, old self) }

  // A run counts in the tunnel where it was flown, and in no other.
  claim every course: Course {
    @best_in(course)
      == if result and course == run.course { S.of(run) } else { (old self).best_in(course) }
  }

  // No record is lost to a worse run, in this tunnel or another.
  claim every name, before in old @scores {
    @scores.get(name) is some(after) and after.is_as_good_as(before) and not before.beats(after)
  }

  // No run is passed over for a worse record, or for none.
  claim if S.of(run) is some(score) {
    @scores.get(run.course.name) is some(best)
      and best.is_as_good_as(score)
      and not score.beats(@best_in(run.course))
  }

  score = S.of(run) else return false
  is_best = score.beats(@best_in(run.course))
  if is_best { @scores[run.course.name] = score }
  is_best
}

data UnreadBests { scores: Map<Text, json.RawJson> = Map() }
UnreadBests is Json

pub fn Bests.from_saved<S: Score>(text: Str) -> Bests<S>? {
  if json.try_decode<Bests<S>>(text) is some(whole) { return whole }

  // Each score is read by itself, so that a damaged one doesn't take the others with it.
  unread = try json.try_decode<UnreadBests>(text)
  var scores = Map<Text, S>()
  for name, entry in unread.scores {
    if json.try_decode<S>(entry.text()) is some(score) { scores[name] = score }
  }

  Bests { scores }
}
