// The player's best races and trials, which the browser keeps.
import storage
import ./rules/course { Course }
import ./rules/run { Run }
import ./rules/score { Bests, Score }
import ./rules/trial_score { TrialBests, TrialScore }

live bests = storage.slot("bests", Bests {}, from_text: Bests.from_saved)
live trials = storage.slot("trials", TrialBests {}, from_text: TrialBests.from_saved)

pub fn best_in(course: Course) -> Score? { @bests.value.best_in(course) }
pub fn best_trial_in(course: Course) -> TrialScore? { @trials.value.best_in(course) }

// Saves a finished run's score, if it has one, and returns whether it's a new best.
pub fn enter(run: Run) -> Bool {
  match run.event {
    :race => Score.of(run) is not none and @bests.change(it => it.enter(run))
    :trial => TrialScore.of(run) is not none and @trials.change(it => it.enter(run))
  }
}
