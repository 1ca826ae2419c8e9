import ./hand { Hand }
import ./places { center_of }
import ./rules/grid { Cell, cell_count }
import ./rules/sensor { Sensor }

type Who = keyboard | one_finger | another_finger
type What = down | across | up | away
data Event { who: Who, what: What, cell: Cell }

fn Event.device(self) -> Device {
  if @who == :keyboard { :keys } else { :pointer(Int(@who)) }
}

fn Event.act(self) -> Act {
  at = center_of(@cell)
  match @what {
    :down => :press(at)
    :across => :move(at)
    :up => :release(at)
    :away => :leave
  }
}

fn holding_a_crack() -> Hand {
  var hand = Hand()
  hand.tool = :crack
  hand
}

// The sensor once these events have all come through one pad.
fn through_a_pad(events: [Event]) -> Sensor {
  var grip = Grip(), hand = holding_a_crack(), sensor = Sensor()
  for event in events {
    for touch in grip.hear(event.device(), event.act()) {
      if touch is some(seen) {
        hand.move_to(edit sensor, seen.at, seen.is_pressed)
      } else {
        hand.leave()
      }
    }
  }

  sensor
}

// The sensor as it would be if each device had a hand of its own.
fn with_a_hand_each(events: [Event]) -> Sensor {
  var sensor = Sensor()
  for who in Who.all {
    var hand = holding_a_crack(), is_down = false
    for event in events.filter(event => event.who == who) {
      if event.what != :across {
        hand.leave()
        is_down = event.what == :down
      }

      hand.move_to(edit sensor, center_of(event.cell), is_down)
    }
  }

  sensor
}

test "devices that act at once mark every cell that's pressed, and none that no device went over" (
  events: List<Event>,
) {
  (marked, drawn) = (through_a_pad(events).defects.flaws, with_a_hand_each(events).defects.flaws)
  expect every event in events { event.what != :down or marked[event.cell] == :crack }
  expect every cell in 0..cell_count { marked[cell] is none or drawn[cell] == :crack }
}

test "devices that act at once send one ray for each press, and no other" (events: List<Event>) {
  var grip = Grip(), hand = Hand(), sensor = Sensor(), struck = List<Cell>()
  hand.tool = :cosmic_ray
  for event in events {
    for touch in grip.hear(event.device(), event.act()) {
      if touch is some(seen) {
        if hand.ray_target(seen.at, seen.is_pressed) is some(cell) { struck.push(cell) }
        hand.move_to(edit sensor, seen.at, seen.is_pressed)
      } else {
        hand.leave()
      }
    }
  }

  expect struck == events.filter(event => event.what == :down).map(event => event.cell)
}

test "the device that pressed last draws its whole stroke, whatever the others do" (
  before: List<Event>,
  start: Event,
  during: List<Event>,
) {
  stroke = [Event { ..start, what: :down }]
    + during.filter(event => event.who == start.who or event.what != :down)
  marked = through_a_pad(before + stroke).defects.flaws
  drawn = with_a_hand_each(stroke).defects.flaws
  expect every cell in 0..cell_count { drawn[cell] is none or marked[cell] == :crack }
}
