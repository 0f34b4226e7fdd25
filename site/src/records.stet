// The player's best races and trials, which the browser keeps.
import storage
import ./rules/bests { Bests }
import ./rules/course { Course }
import ./rules/event { Event }
import ./rules/readings { time_of }
import ./rules/run { Run }
import ./rules/score { RaceScore, Score, TrialScore }

live races = storage.slot("bests", Bests<RaceScore> {}, from_text: Bests<RaceScore>.from_saved)
live trials = storage.slot("trials", Bests<TrialScore> {}, from_text: Bests<TrialScore>.from_saved)

// What the menu shows of a record, in either event.
pub data Best { stars: Int, words: Text }

fn best_race(score: RaceScore) -> Best { Best { stars: score.stars, words: time_of(score.ticks) } }

fn best_trial(score: TrialScore) -> Best {
  points = score.points.with_noun("point", "points")
  Best { stars: score.stars, words: "{points} in {time_of(score.ticks)}" }
}

pub fn best_in(event: Event, course: Course) -> Best? {
  match event {
    :race => @races.value.best_in(course).map(best_race)
    :trial => @trials.value.best_in(course).map(best_trial)
  }
}

// Saves a finished run's score, and returns whether it's a new best. A run has a score in one event
// at most, and the other's saved text isn't touched.
pub fn enter(run: Run) -> Bool {
  (RaceScore.of(run) is not none and @races.change(it => it.enter(run)))
    or (TrialScore.of(run) is not none and @trials.change(it => it.enter(run)))
}
