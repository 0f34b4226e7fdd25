test "a trial's banner never praises beating the engine" {
  expect Outcome.all.map(outcome => banner(:trial, outcome))
    == ["Daylight!", "Daylight!", "Out of steam"]
}

test "each of a trial's tips that speaks of steam says that only leaps bring it" {
  tips = List.filled_by(200, distance => lesson_at(:trial, distance) else "")
  expect tips.any(tip => tip.contains("steam"))
  expect tips.all(tip => not tip.contains("steam") or tip.contains("Only leaps bring steam"))
}
