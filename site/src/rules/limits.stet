// The company's own limits on driving and rest. All of them are in minutes.
import json { Json }
import ./spans { hour }

pub type Limit = Int where 1 <= it <= 7 * 24 * hour

pub data Limits {
  rest: Limit = 10 * hour,
  pause: Limit = 30,
  driving: Limit = 10 * hour,
  window: Limit = 13 * hour,
  stint: Limit = 7 * hour,
  week: Limit = 60 * hour,
}

pub Limits is Json

// The totals that a shift has to keep at or under a limit.
pub table Measure | label: Str {
  driving         | "Driving in the shift"
  window          | "Shift start to last drive"
  stint           | "Driving without a break"
  week            | "On duty in 7 days"
}

pub fn Limits.most(self, measure: Measure) -> Limit {
  match measure {
    :driving => @driving
    :window => @window
    :stint => @stint
    :week => @week
  }
}

// The limits that the clerk can set, each from `least` to `most` minutes in steps of `by`.
pub table Setting | label: Str                  | least: Limit | most: Limit | by: Limit {
  rest            | "Rest between shifts"       | 360          | 840         | 15
  driving         | "Driving in a shift"        | 240          | 840         | 15
  window          | "Shift start to last drive" | 480          | 1080        | 15
  stint           | "Driving without a break"   | 120          | 600         | 15
  pause           | "Length of a break"         | 10           | 90          | 5
  week            | "On duty in 7 days"         | 1800         | 5040        | 60
}

pub fn Setting.choices(self) -> List<Int> {
  List.filled_by((@most - @least) / @by + 1, step => @least + step * @by)
}

pub fn Limits.get(self, setting: Setting) -> Limit {
  match setting {
    :rest => @rest
    :driving => @driving
    :window => @window
    :stint => @stint
    :pause => @pause
    :week => @week
  }
}

pub fn Limits.changed(self, setting: Setting, minutes: Limit) -> Limits {
  claim every other: Setting {
    result.get(other) == if other == setting { minutes } else { @get(other) }
  }

  match setting {
    :rest => Limits { ..self, rest: minutes }
    :driving => Limits { ..self, driving: minutes }
    :window => Limits { ..self, window: minutes }
    :stint => Limits { ..self, stint: minutes }
    :pause => Limits { ..self, pause: minutes }
    :week => Limits { ..self, week: minutes }
  }
}

expect Setting.all.all(setting => setting.choices().has(Limits {}.get(setting)))
