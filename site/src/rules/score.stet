// What a run scores in each event, and which of two scores is the better.
import json { Json }
import ./event { Event }
import ./goal { Goal, Stars, stars_of }
import ./leap { points_of }
import ./run { Run }

pub trait Score: Json + Equal + Copy + Owned {
  const event: Event

  // A run has a score only in its own event, and only if the ring got out.
  of(run: Run) -> Self?
    claim (result is not none)
      == (run.event == Self.event and run.is_ring_out(run.last_flown_tick()))

  // The claims go by this, so that they don't share a slip in `beats`.
  spec is_as_good_as(self, other: Self) -> Bool

  beats(self, best: Self?) -> Bool
    claim result == not (best is some(other) and other.is_as_good_as(self))
}

pub data RaceScore { stars: Stars, ticks: Int }
pub RaceScore is Json

pub RaceScore is Score {
  event = :race

  fn of(run: Run) -> RaceScore? {
    claim if result is some(score) {
      score.stars
          == [Goal.escape, Goal.clear_gates, Goal.beat_engine].count(goal => goal.is_met_by(run))
        and score.ticks == run.last_flown_tick()
    }

    if run.event != :race { return none }
    RaceScore { stars: try stars_of(run), ticks: try run.ending?.tick }
  }

  // Time is only given up for a star.
  spec fn is_as_good_as(self, other: RaceScore) -> Bool {
    @stars >= other.stars and (@ticks <= other.ticks or @stars > other.stars)
  }

  // Stars come before time, so that skipping the gates can't set a record.
  fn beats(self, best: RaceScore?) -> Bool {
    other = best else return true
    if @stars != other.stars { return @stars > other.stars }
    @ticks < other.ticks
  }
}

pub data TrialScore { stars: Stars, points: Int, ticks: Int }
pub TrialScore is Json

pub TrialScore is Score {
  event = :trial

  fn of(run: Run) -> TrialScore? {
    claim if result is some(score) {
      score.stars
          == [Goal.escape, Goal.clear_gates, Goal.score_points].count(goal => goal.is_met_by(run))
        and score.points == points_of(run.leaps())
        and score.ticks == run.last_flown_tick()
    }

    if run.event != :trial { return none }
    TrialScore {
      stars: try stars_of(run),
      points: points_of(run.leaps()),
      ticks: try run.ending?.tick,
    }
  }

  // Points are only given up for a star, and time for a star or a point.
  spec fn is_as_good_as(self, other: TrialScore) -> Bool {
    @stars >= other.stars
      and (@points >= other.points or @stars > other.stars)
      and (@ticks <= other.ticks or @stars > other.stars or @points > other.points)
  }

  fn beats(self, best: TrialScore?) -> Bool {
    other = best else return true
    if @stars != other.stars { return @stars > other.stars }
    if @points != other.points { return @points > other.points }
    @ticks < other.ticks
  }
}
