// Subtracts a dark frame from a picture, one pixel at a time.
import ./charge { Packet, Unit }
import ./grid { Cell }
import ./trace

// What's left of a raw pixel. Heat goes first, so that a cured streak isn't left red.
pub fn less_dark(raw: [Unit], dark: [Unit]) -> Packet {
  claim result.size == max(raw.size - dark.size, 0)
  claim result.count(is_heat) == max(raw.count(is_heat) - dark.size, 0)

  // Nothing is left that the raw pixel didn't have.
  claim every unit in result { raw.has(unit) }

  var left = raw.filter(unit => not is_heat(unit)) + raw.filter(is_heat)
  left.truncate(max(raw.size - dark.size, 0))
  left
}

// The same units with no copy made, if they're just the oldest ones. They usually are, since a
// streak's heat joins a packet after its light.
pub fn less_dark_in_place(raw: [Unit], dark: [Unit]) -> [Unit]? {
  claim if result is some(left) { left == less_dark(raw, dark) }

  count = max(raw.size - dark.size, 0)
  first_heat = raw.find_where(is_heat) else raw.size
  (light, rest) = (raw[..first_heat], raw[first_heat..])
  prove raw == light + rest
  prove light.filter(unit => not is_heat(unit)) == light and light.filter(is_heat).is_empty()
  prove raw.filter(unit => not is_heat(unit)) == light + rest.filter(unit => not is_heat(unit))
  prove raw.filter(is_heat) == rest.filter(is_heat)
  if first_heat >= count or rest.all(is_heat) { raw[..count] } else { none }
}

fn is_heat(unit: Unit) -> Bool { unit.source == :heat }

// The cell that gave the dark the most, if the dark takes anything from this pixel.
pub fn culprit(raw: [Unit], dark: [Unit]) -> Cell? {
  claim (result is none) == (less_dark(raw, dark).size == raw.size)
  claim if result is some(home) { trace.is_commonest_home(dark, home) }

  if raw.is_empty() { none } else { trace.commonest_home(dark) }
}
