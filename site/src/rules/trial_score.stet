// Which of two trials was the better. Their records are kept apart from the races'.
import json { Json }
import ./course { Course }
import ./goal { Goal, Stars, stars_of }
import ./leap { points_of }
import ./run { Run }
import ./score { readable_scores }

pub data TrialScore { stars: Stars, points: Int, ticks: Int }
pub TrialScore is Json

pub fn TrialScore.of(run: Run) -> TrialScore? {
  claim (result is not none) == (run.event == :trial and run.is_ring_out(run.last_flown_tick()))
  claim if result is some(score) {
    score.stars
        == [Goal.escape, Goal.clear_gates, Goal.score_points].count(goal => goal.is_met_by(run))
      and score.points == points_of(run.leaps())
      and score.ticks == run.last_flown_tick()
  }

  if run.event != :trial { return none }
  TrialScore {
    stars: try stars_of(run),
    points: points_of(run.leaps()),
    ticks: try run.ending?.tick,
  }
}

pub fn TrialScore.beats(self, best: TrialScore?) -> Bool {
  claim result == not (best is some(other) and other.is_as_good_as(self))

  other = best else return true
  if @stars != other.stars { return @stars > other.stars }
  if @points != other.points { return @points > other.points }
  @ticks < other.ticks
}

// Points are only given up for a star, and time for a star or a point.
spec fn TrialScore.is_as_good_as(self, other: TrialScore) -> Bool {
  @stars >= other.stars
    and (@points >= other.points or @stars > other.stars)
    and (@ticks <= other.ticks or @stars > other.stars or @points > other.points)
}

// The best trial in each tunnel, by the tunnel's name.
pub data TrialBests { scores: Map<Text, TrialScore> = Map() }
pub TrialBests is Json { is_saved = true }

pub fn TrialBests.from_saved(text: Str) -> TrialBests? {
  if json.try_decode<TrialBests>(text) is some(whole) { return whole }
  TrialBests { scores: try readable_scores<TrialScore>(text) }
}

pub fn TrialBests.best_in(self, course: Course) -> TrialScore? { @scores.get(course.name) }

// Keeps a trial's score if it's a new best, and returns whether it is.
pub fn TrialBests.enter(edit self, run: Run) -> Bool {
  claim result == (TrialScore.of(run) is some(score) and score.beats(old @best_in(run.course)))

  // A race never touches a trial's record.
  claim if run.event == :race { not result and identical(self, old self) }

  // A run counts in the tunnel where it was flown, and in no other.
  claim every course: Course {
    @best_in(course)
      == if result and course == run.course {
        TrialScore.of(run)
      } else {
        (old self).best_in(course)
      }
  }

  // No record is lost to a worse run, and no run is passed over for a worse record, or for none.
  claim every name, before in old @scores {
    @scores.get(name) is some(after) and after.is_as_good_as(before)
  }

  claim if TrialScore.of(run) is some(score) {
    @scores.get(run.course.name) is some(best) and best.is_as_good_as(score)
  }

  score = TrialScore.of(run) else return false
  is_best = score.beats(@best_in(run.course))
  if is_best { @scores[run.course.name] = score }
  is_best
}
