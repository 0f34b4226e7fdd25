// The player's best races, which the browser keeps.
import storage
import ./rules/course { Course }
import ./rules/race { Race }
import ./rules/score { Bests, Score }

live bests = storage.slot("bests", Bests {}, from_text: Bests.from_saved)

pub fn best_in(course: Course) -> Score? { @bests.value.best_in(course) }

// Saves a finished race's score, if it has one, and returns whether it's a new best.
pub fn enter(race: Race) -> Bool {
  Score.of(race) is not none and @bests.change(it => it.enter(race))
}
