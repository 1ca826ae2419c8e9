// The clock that drives the readout.
import shading { smoothstep }
import ./rules/defects { Haste }
import ./rules/grid { columns }
import ./rules/sensor { Sensor }

// The less time a tick takes, the more charge a trapped cell fails to pass on.
pub table Pace | label: Str | ticks_per_second: F32 | haste: Haste {
  pause        | "Pause"    | 0                     | 0
  crawl        | "Crawl"    | 6                     | 3
  stroll       | "Stroll"   | 100                   | 15
  march        | "March"    | 330                   | 50
  rush         | "Rush"     | 1000                  | 80
}

// A faster pace is always a hastier one.
claim every slow: Pace {
  every fast: Pace { (Int(slow) < Int(fast)) == (slow.haste < fast.haste) }
}

// `progress` is how far the clock has got toward its next tick, from 0 to 1.
pub data March { pace: Pace = :march, progress: F32 = 0 }

pub fn March.step(edit self, edit sensor: Sensor, seconds: F32) {
  claim sensor.has_waited_since(old sensor) and @pace == old @pace

  @progress += @pace.ticks_per_second * seconds
  while @progress >= 1 {
    sensor.tick(@pace.haste)
    @progress -= 1
  }
}

// The sensor moves its charge in jumps, and the drawing glides after it. These say how much of the
// latest jump is still to be drawn, from 1 to 0.
pub data Glide { down: F32 = 0, across: F32 = 0 }

pub fn March.glide(self, sensor: Sensor) -> Glide {
  if not sensor.is_reading or sensor.readout.cells_taken() == 0 or @pace == :pause {
    return Glide {}
  }

  counted_in_row = columns - sensor.readout.register.size
  ticks_to_drop = shading.clamp(@pace.ticks_per_second * 0.1, 1, F32(columns) / 3)
  Glide {
    down: smoothstep(ticks_to_drop, 0, F32(counted_in_row) + @progress),
    across: if counted_in_row == 0 { 0 } else { smoothstep(0.8, 0, @progress) },
  }
}
