// How a timed frame was taken, and whether a dark matches a picture.
import ./camera { Length }
import ./march { Pace }
import ./rules/defects { Flaw }
import ./rules/sensor { Sensor }

// A setting is none if it changed along the way, and then it matches nothing.
pub data Setup { length: Length, pace: Pace?, flaws: List<Flaw?>?, has_drains: Bool? }

pub fn Setup.new(length: Length, pace: Pace, sensor: Sensor) -> Setup {
  Setup { length, pace, flaws: sensor.defects.flaws, has_drains: sensor.has_overflow_drains }
}

// Whether each setting that's said not to have changed is still in force.
pub spec fn Setup.is_true_of(self, pace: Pace, sensor: Sensor) -> Bool {
  (@pace == pace or (@pace is none and sensor.is_reading))
    and (@flaws is none or @flaws == sensor.defects.flaws)
    and (@has_drains is none or @has_drains == sensor.has_overflow_drains)
}

// Notes what has changed. The pace has no effect until the readout begins.
pub fn Setup.watch(edit self, pace: Pace, sensor: Sensor) {
  // A setting is kept just if it's the same, so one that has changed can't come back.
  claim @length == old @length
  claim @pace == if not sensor.is_reading or old @pace == pace { some(pace) } else { none }
  claim @flaws == if old @flaws == sensor.defects.flaws { old @flaws } else { none }
  claim @has_drains
    == if old @has_drains == sensor.has_overflow_drains { old @has_drains } else { none }

  if not sensor.is_reading { @pace = pace } else if @pace != pace { @pace = none }
  if @flaws is some(flaws) and flaws != sensor.defects.flaws { @flaws = none }
  if @has_drains != sensor.has_overflow_drains { @has_drains = none }
}

pub table Match | heading: Str {
  untimed       | "The picture wasn't timed"
  other_length  | "The lengths differ"
  other_pace    | "The paces differ"
  other_defects | "The defects differ"
  other_drains  | "The drains differ"
  matching      | "Less a matching dark"
}

// `picture` is none if it wasn't timed.
pub fn compare(picture: read Setup?, dark: Setup) -> Match {
  // A dark is said to match just if both frames were taken in one steady way.
  claim (result == :matching)
    == (picture is some(shot)
      and shot == dark
      and dark.pace is not none
      and dark.flaws is not none
      and dark.has_drains is not none)

  shot = picture else return :untimed
  if shot.length != dark.length { return :other_length }
  if shot.pace is none or shot.pace != dark.pace { return :other_pace }
  if shot.flaws is none or shot.flaws != dark.flaws { return :other_defects }
  if shot.has_drains is none or shot.has_drains != dark.has_drains { return :other_drains }
  :matching
}
