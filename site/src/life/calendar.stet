// The time of day. A day begins at first light, and an `hour` runs from 0.0 to 1.0 through it.

pub const day_seconds: F32 = 80

pub table Phase | label: Str | begins: F32 {
  dawn          | "Dawn"     | 0.0
  day           | "Daytime"  | 0.1
  dusk          | "Dusk"     | 0.48
  night         | "Night"    | 0.62
}

// The story opens in the afternoon, shortly before the schools set out.
pub data Calendar { day: Int = 1, hour: F32 = 0.34 }

// Returns whether a new day has begun.
pub fn Calendar.advance(edit self, seconds: F32) -> Bool {
  @hour += seconds / day_seconds
  if @hour < 1 { return false }
  @hour -= 1
  @day += 1
  true
}

pub fn Calendar.phase(self) -> Phase {
  Phase.all.last_where(phase => phase.begins <= @hour) else :dawn
}

test "dusk, night and dawn follow the first afternoon" {
  var calendar = Calendar {}
  expect calendar.phase() == :day
  expect not calendar.advance(12) and calendar.phase() == :dusk
  expect not calendar.advance(12) and calendar.phase() == :night
  expect calendar.advance(30) and calendar.phase() == :dawn and calendar.day == 2
}

test "a hundred days take 8,000 seconds, even in steps that don't divide a day" {
  var calendar = Calendar {}, dawns = 0
  for _ in 0..8000 / 25 * 4 {
    if calendar.advance(6.25) { dawns += 1 }
  }

  expect dawns == 100 and calendar.day == 101 and (calendar.hour - 0.34).abs() < 0.001
}
