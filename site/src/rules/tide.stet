// Time, and the tide that falls with it.

// The rules run in fixed ticks, so a job plays the same on a screen of any rate.
pub const ticks_per_second = 60
pub const tick_seconds = 1.0 / F64(ticks_per_second)

// The tide falls from `high_water`, in centimeters, to zero.
pub data Tide { high_water: u16, seconds: u16 } where seconds > 0

pub fn Tide.ticks(self) -> Int { Int(@seconds) * ticks_per_second }

pub fn Tide.level(self, tick: Size) -> Int {
  claim if tick == 0 { result == @high_water }
  claim if tick >= @ticks() { result == 0 }
  claim 0 <= result <= @high_water

  // It falls evenly, and is rounded down to a whole centimeter.
  claim if tick <= @ticks() {
    result * @ticks() <= @high_water * (@ticks() - tick) < (result + 1) * @ticks()
  }

  Int(@high_water) * max(@ticks() - tick, 0) / @ticks()
}

pub proof fn never_rises(tide: Tide, earlier: Size, later: Size) {
  require earlier <= later
  claim tide.level(later) <= tide.level(earlier)
}

// This rounds up, so that a clock shows zero only once the tide is out.
pub fn Tide.seconds_left(self, tick: Size) -> Int {
  claim result == max(@seconds - tick / 60, 0)
  claim (result == 0) == (tick >= @ticks())

  max(@ticks() - tick, 0).ceil_div(ticks_per_second)
}

test "the tide falls evenly to low water" {
  tide = Tide { high_water: 150, seconds: 100 }
  expect [0, 1200, 3000, 6000, 9000].map(tick => tide.level(tick)) == [150, 120, 75, 0, 0]
  expect [0, 59, 60, 5999, 6000].map(tick => tide.seconds_left(tick)) == [100, 100, 99, 1, 0]
}
