// The race that's on the screen, and the clock that moves it.
import ./rules/pilot
import ./rules/race { Race }
import ./rules/ring { ticks_per_second }

pub var race = Race(:primrose)

// The moment that's shown, in ticks since the race's start.
pub var moment = 0.0

pub fn pass_time(seconds: F64) {
  @moment += seconds * F64(ticks_per_second)
  while F64(@race.now.tick) < @moment { @race.advance(pilot.steer(@race)) }
  if @race.is_played_out() {
    @race = Race(@race.course)
    @moment = 0.0
  }
}
