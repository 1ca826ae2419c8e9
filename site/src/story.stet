// Tells in words where a pixel's charge began, and what defects did to it.
import ./rules/charge { Mishap, Packet, Source, capacity }
import ./rules/defects { Effect }
import ./rules/grid { Cell, column_of, row_of }
import ./rules/readout { Readout }
import ./rules/sensor { Sensor }
import ./rules/subtraction { less_dark }
import ./rules/tally { Tally, tallies }
import ./rules/trace { Share }

pub data Line { mishap: Mishap, units: Int, text: Text }

pub data Story {
  title: Text,
  lines: List<Line> = [],
  defect_lines: List<Text> = [],
  dark_line: Text? = none,
}

// This is given only the readout, since the sensor may have changed since the picture was made.
pub fn of_pixel(readout: Readout, pixel: Cell) -> Story {
  // A pixel that has been read has a line for each of its shares, and then one for each tally.
  claim if readout.picture.get(pixel) is some(packet) {
    result.lines == trace.shares(packet, pixel)
        .map(share => Line { mishap: share.mishap, units: share.units, text: tell(share, pixel) })
      and result.defect_lines == tallies(readout.tolls[pixel]).map(tell_tally)
  } else {
    result.lines.is_empty() and result.defect_lines.is_empty()
  }

  // However many defects it met, its lines about them are few enough to fit in the window.
  claim result.defect_lines.size <= 3

  // Its lines add up to its charge.
  claim if readout.picture.get(pixel) is some(packet) {
    result.lines.sum(line => line.units) == packet.size
  }

  place = place_of(pixel)
  packet = readout.picture.get(pixel) else return Story { title: "{place} hasn't been read" }
  amount = if packet.size == capacity {
    "a full {capacity} units"
  } else {
    packet.size.with_noun("unit", "units")
  }

  Story {
    title: "{place} has {amount}",
    lines: trace.shares(packet, pixel).map(share => {
      Line { mishap: share.mishap, units: share.units, text: tell(share, pixel) }
    }),
    defect_lines: tallies(readout.blame(pixel)).map(tell_tally),
  }
}

// The story of a pixel once `dark` has been subtracted. An empty one leaves the story as it is.
pub fn of_view(readout: Readout, dark: [Packet], pixel: Cell) -> Story {
  claim result.lines == of_pixel(readout, pixel).lines
  claim result.defect_lines == of_pixel(readout, pixel).defect_lines
  claim if readout.picture.get(pixel) is some(raw) and dark.get(pixel) is some(heat) {
    taken = min(raw.size, heat.size)
    result.title == tell_left(pixel, raw.size - taken)
      and result.dark_line == if taken > 0 { some(tell_taken(taken, raw.size)) } else { none }
  } else {
    result == of_pixel(readout, pixel)
  }

  plain = of_pixel(readout, pixel)
  raw = readout.picture.get(pixel) else return plain
  heat = dark.get(pixel) else return plain
  left = less_dark(raw, heat).size
  Story {
    ..plain,
    title: tell_left(pixel, left),
    dark_line: if left < raw.size { tell_taken(raw.size - left, raw.size) } else { none },
  }
}

fn place_of(pixel: Cell) -> Text { "Column {column_of(pixel) + 1}, row {row_of(pixel) + 1}" }

fn tell_left(pixel: Cell, left: Int) -> Text {
  "{place_of(pixel)} has {left.with_noun("unit", "units")} left"
}

fn tell_taken(taken: Int, raw: Int) -> Text {
  told = "The dark frame takes away {taken} of {raw.with_noun("unit", "units")}."
  if raw == capacity { "{told} The pixel was full, so its true light is lost." } else { told }
}

// An exact copy never says that charge joined on the march or left a trap, and names no defect.
pub proof fn exact_copy_blames_no_march(sensor: Sensor, pixel: Cell) {
  require sensor.is_exact

  spec story = of_pixel(sensor.readout, pixel)
  claim every line in story.lines { line.mishap is not :smeared | :trapped }
  claim story.defect_lines.is_empty()
}

// If no new charge has joined a readout, a pixel's count is what its bucket held, less what its
// lines say was drained or held back, plus what they say was added.
pub proof fn account_adds_up(sensor: Sensor, pixel: Cell) {
  require sensor.reads_only_old_charge and pixel < sensor.readout.picture.size

  spec told = tallies(sensor.readout.blame(pixel))
  claim of_pixel(sensor.readout, pixel).defect_lines == told.map(tell_tally)
  claim sensor.readout.picture[pixel].size
    == sensor.stored[pixel].size + told.sum(tally => tally.effect.gain(tally.units))
}

fn tell(share: Share, pixel: Cell) -> Text {
  // A wide, dim light can give the most in all, while a small one makes the streak and gets the
  // ring.
  spot = "{name_of(share.home_source)}, {way_to(share.home, pixel)}"
  cause = if share.source == share.home_source {
    spot
  } else {
    "{name_of(share.source)}. The strongest spot is {spot}"
  }

  match share.mishap {
    :undisturbed => "began right here, chiefly from {name_of(share.source)}."
    :spilled => "spilled in from a full bucket. The main source is {cause}."
    :trapped => "left a trap too late. The main source is {cause}."
    :smeared => "joined on the march. The main source is {cause}."
    :stayed => "stayed behind from an earlier readout. The main source is {cause}."
  }
}

fn tell_tally(tally: Tally) -> Text {
  column = column_of(tally.first) + 1
  (first_row, last_row) = (row_of(tally.first) + 1, row_of(tally.last) + 1)
  (noun, verb) = words_for(tally.effect)
  defects = if tally.defects == 1 {
    "A {noun} in column {column}, row {first_row}"
  } else {
    "{tally.defects} {noun}s in column {column}, rows {first_row} to {last_row},"
  }

  "{defects} {verb} {tally.units.with_noun("unit", "units")} on the march."
}

table words_for(effect: Effect) -> (Str, Str) {
  :drained   => ("crack", "drained")
  :held_back => ("trap", "held back")
  :added     => ("trap", "added")
}

table name_of(source: Source) -> Str {
  :sky        => "the night's glow"
  :star       => "a star"
  :moon       => "the moon"
  :meteor     => "a meteor"
  :aircraft   => "an aircraft"
  :cabin      => "the cabin's window"
  :lamp       => "the lamp"
  :heat       => "a hot pixel"
  :cosmic_ray => "a cosmic ray"
}

fn way_to(home: Cell, pixel: Cell) -> Text {
  (down, right) = (row_of(home) - row_of(pixel), column_of(home) - column_of(pixel))
  var parts = List<Text>()
  if down != 0 {
    parts.push("{down.abs().with_noun("row", "rows")} {if down > 0 { "down" } else { "up" }}")
  }

  if right != 0 {
    parts.push("{right.abs()} to the {if right > 0 { "right" } else { "left" }}")
  }

  parts.join(" and ")
}
