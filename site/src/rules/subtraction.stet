// Subtracts a dark frame from a picture, one pixel at a time.
import ./charge { Packet, Unit }
import ./grid { Cell }
import ./trace

// What's left of a raw pixel. Heat goes first, so that a cured streak isn't left red.
pub fn less_dark(raw: [Unit], dark: [Unit]) -> Packet {
  claim result.size == max(raw.size - dark.size, 0)
  claim result.count(is_heat) == max(raw.count(is_heat) - dark.size, 0)

  // Nothing is left that the raw pixel didn't have.
  claim every unit in result { raw.has(unit) }

  var left = raw.filter(unit => not is_heat(unit)) + raw.filter(is_heat)
  left.truncate(max(raw.size - dark.size, 0))
  left
}

fn is_heat(unit: Unit) -> Bool { unit.source == :heat }

// The cell that gave the dark the most, if the dark takes anything from this pixel.
pub fn culprit(raw: [Unit], dark: [Unit]) -> Cell? {
  claim (result is none) == (less_dark(raw, dark).size == raw.size)
  claim if result is some(home) { trace.is_commonest_home(dark, home) }

  if raw.is_empty() { none } else { trace.commonest_home(dark) }
}
