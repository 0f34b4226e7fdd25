// The player's best races, which the browser keeps.
import storage
import ./rules/course { Course }
import ./rules/race { Race }
import ./rules/score { Bests, Score }

live bests = storage.slot("bests", Bests {})

pub fn best_in(course: Course) -> Score? { @bests.value.scores.get(course.name) }

// Saves a finished race's score, and returns whether it's a new best.
pub fn enter(race: Race) -> Bool {
  score = Score.of(race) else return false
  is_best = score.beats(best_in(race.course))
  course = race.course
  @bests.change(it => it.offer(course.name, score))
  is_best
}
