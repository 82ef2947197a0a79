// The company's own limits on driving and rest. All of them are in minutes.
import json { Json }
import ./spans { hour }

pub type Limit = Int where 1 <= it <= 7 * 24 * hour

pub data Limits {
  rest: Limit = 10 * hour,
  pause: Limit = 30,
  driving: Limit = 10 * hour,
  window: Limit = 13 * hour,
  stint: Limit = 7 * hour,
  week: Limit = 60 * hour,
}

pub Limits is Json

// The totals that a shift has to keep at or under a limit.
pub table Measure | label: Str {
  driving         | "Driving in the shift"
  window          | "Shift start to last drive"
  stint           | "Driving without a break"
  week            | "On duty in 7 days"
}

pub fn Limits.most(self, measure: Measure) -> Limit {
  match measure {
    :driving => @driving
    :window => @window
    :stint => @stint
    :week => @week
  }
}
