// The night and the sensor that watches it, moving through time.
import shading { Vec2, saturate }
import ./camera { Camera, Length, Subject, View }
import ./drops { Drop }
import ./exposure { Lens }
import ./hand { Hand, Tool }
import ./march { March, Pace }
import ./night/lights { Light }
import ./rules/charge { is_only_heat }
import ./rules/grid { Cell, cell_count }
import ./rules/readout { Readout }
import ./rules/sensor { Sensor }
import ./story { Story }

pub const steps_per_second = 60
pub const step_seconds: F32 = 1.0 / 60.0

// Something that the user or the tour asks of the world. The page never sends `touch_pixel`
// itself, since show.stet decides who has the chosen pixel.
pub type Order =
  | shutter(is_open: Bool)
  | overflow_drains(is_on: Bool)
  | flush
  | read_out
  | length(Length)
  | shoot(Subject)
  | view(View)
  | discard_dark
  | pace(Pace)
  | pick(Tool)
  | move_hand(to: Vec2, is_pressed: Bool)
  | lift_hand
  | mend_all
  | touch_pixel(Cell?)

// `aperture` follows the shutter from 0 to 1, a little behind, so that its blades are seen to move.
pub type World {
  pub readonly sensor: Sensor,
  pub readonly camera: Camera,
  pub readonly march: March = March {},
  pub readonly hand: Hand,
  pub readonly aperture: F32 = 0,
  pub readonly touched_pixel: Cell? = none,
  pub readonly falling: List<Drop> = [],
  lens: Lens,
  stars: List<Light>,
  steps: Int = 0,
}
  claim @camera.is_in_step_with(@sensor, @march.pace)

// The world begins with one picture already taken, so that there's something to touch.
pub fn World.new() -> World {
  var world = World {
    sensor: Sensor(),
    camera: Camera(),
    hand: Hand(),
    lens: Lens(),
    stars: lights.catalog(),
    steps: -6 * steps_per_second,
  }

  world.sensor.set_shutter(true)
  while world.time() < -1 { world.step() }
  world.sensor.set_shutter(false)
  while world.time() < 0 { world.step() }
  world.sensor.start_readout()
  while world.sensor.is_reading { world.sensor.tick(world.march.pace.haste) }
  world
}

pub fn World.time(self) -> F32 { F32(@steps) * step_seconds }

pub fn World.lights(self) -> List<Light> { lights.shining(@stars, @time()) }

// The readout that the picture shows.
pub fn World.shown(self) -> read Readout { @camera.shown(@sensor) }

pub fn World.story_of(self, pixel: Cell) -> Story {
  story.of_view(@shown(), @camera.subtracted(), pixel)
}

// Whether the control that gives this order can be used.
pub fn World.allows(self, order: Order) -> Bool {
  // An order is only refused for the lock, a readout that's under way or the lack of a dark.
  claim result
    or @camera.is_locked()
    or (order is :shoot(_) and @sensor.is_reading)
    or (order is :view(:dark | :corrected) and @camera.dark is none)
  claim result
    or order is :shutter(_) | :read_out | :length(_) | :shoot(_) | :view(:dark | :corrected)
  claim if order is :shoot(_) and (@camera.is_locked() or @sensor.is_reading) { not result }

  match order {
    :shutter(_) | :read_out | :length(_) => not @camera.is_locked()
    :shoot(_) => not @camera.is_locked() and not @sensor.is_reading
    :view(view) => @camera.offers(view)
    else => true
  }
}

// Whether Raw has the same pixels, and so the same words, and the same heading.
spec fn World.has_raw_of(self, before: World) -> Bool {
  @camera.raw(@sensor) == before.camera.raw(before.sensor)
    and @camera.raw_caption(@sensor) == before.camera.raw_caption(before.sensor)
    and @camera.raw_setup == before.camera.raw_setup
}

// Dark shows only heat, whether it's finished or not.
pub proof fn dark_has_no_light(world: World) {
  claim if world.camera.view == :dark { is_only_heat(world.shown().picture) }
  claim is_only_heat(world.camera.subtracted())
}

pub fn World.obey(edit self, order: Order) {
  claim (old self).allows(order) or identical(self, old self)
  claim not (old self).allows(order) or match order {
    :shutter(is_open) => @sensor.is_shutter_open == is_open
    :overflow_drains(is_on) => @sensor.has_overflow_drains == is_on
    :flush => @sensor.held() == 0
      and @camera.timer is none
      and not (old @camera.is_locked() and @sensor.is_shutter_open)
    :read_out => @sensor.is_reading
    :length(length) => @camera.length == length
    :shoot(subject) => @sensor.held() == 0
      and @camera.timer?.subject == subject
      and @camera.steps_left() == @camera.length.seconds * 60
    :view(view) => @camera.view == view
    :discard_dark => @camera.dark is none
    :mend_all => @sensor.defects.is_flawless()
    :move_hand(to, _) => identical(@hand.at, some(to))
    :pace(pace) => @march.pace == pace
    :pick(tool) => @hand.tool == tool
    :lift_hand => @hand.at is none
    :touch_pixel(pixel) => @touched_pixel == pixel
  }

  claim if order is :pace(_)
      | :pick(_)
      | :lift_hand
      | :touch_pixel(_)
      | :length(_)
      | :view(_)
      | :discard_dark {
    identical(@sensor, old @sensor)
  }

  // An order works its own control, and no other.
  claim order is :shutter(_) | :shoot(_)
    or (order is :flush and old @camera.is_locked())
    or @sensor.is_shutter_open == old @sensor.is_shutter_open
  claim order is :overflow_drains(_)
    or @sensor.has_overflow_drains == old @sensor.has_overflow_drains
  claim order is :move_hand(_, true) | :mend_all
    or @sensor.defects.flaws == old @sensor.defects.flaws
  claim order is :pace(_) or @march.pace == old @march.pace
  claim order is :pick(_) or @hand.tool == old @hand.tool
  claim order is :length(_) or @camera.length == old @camera.length
  claim order is :discard_dark or @camera.dark == old @camera.dark

  // Only a flush stops a timed frame, and nothing else changes the time that it has left.
  claim if old @camera.timer is some(before) and order is not :flush {
    @camera.timer is some(after)
      and after.subject == before.subject
      and after.steps_left == before.steps_left
  }

  // Raw only changes if a readout by hand begins, or its own is abandoned.
  claim @has_raw_of(old self)
    or (order is :read_out and not old @camera.is_locked())
    or (order is :flush and old @sensor.is_reading and old @camera.timer?.subject != :dark)

  // No order makes charge but a strike, which leaves the defects as they were. Only a flush takes
  // any from the buckets, by itself or as a timed frame begins, and only that or a new readout
  // takes the picture away.
  claim if order is :move_hand(to, is_pressed)
      and (old @hand).ray_target(to, is_pressed) is some(cell) {
    @sensor.has_been_struck(
      old @sensor,
      cell,
      exposure.pale_violet,
      old @camera.timer?.subject == :dark,
    ) and @sensor.defects == old @sensor.defects
  } else {
    @sensor.collected == old @sensor.collected
      and (order is :flush | :shoot(_) or @sensor.buckets == old @sensor.buckets)
  }

  claim order is :flush | :read_out or @sensor.readout == old @sensor.readout

  if not @allows(order) { return }
  match order {
    :shutter(is_open) => @sensor.set_shutter(is_open)
    :overflow_drains(is_on) => @sensor.set_overflow_drains(is_on)
    :flush => @flush()
    :read_out => @camera.read_out(edit @sensor)
    :length(length) => @camera.set_length(length)
    :shoot(subject) => {
      @flush()
      @camera.shoot(edit @sensor, subject, @march.pace)
    }
    :view(view) => @camera.show(view)
    :discard_dark => @camera.discard_dark()
    :pace(pace) => @march.pace = pace
    :pick(tool) => @hand.tool = tool
    :move_hand(to, is_pressed) => {
      if @hand.ray_target(to, is_pressed) is some(cell) {
        exposure.strike(edit @sensor, cell, @camera.is_taking_dark())
      }

      @hand.move_to(edit @sensor, to, is_pressed)
    }
    :lift_hand => @hand.leave()
    :touch_pixel(pixel) => @touched_pixel = pixel
    :mend_all => mend_all(edit @sensor)
  }

  @camera.watch(@sensor, @march.pace)
}

fn mend_all(edit sensor: Sensor) {
  claim sensor.defects.is_flawless() and sensor.is_reworked_from(old sensor)

  for cell in 0..cell_count { sensor.set_flaw(cell, none) }
}

fn World.flush(edit self) {
  @falling.append(drops.emptying(@sensor.buckets.packets))
  @camera.flush(edit @sensor)
}

pub fn World.step(edit self) {
  // All that time does to the controls is to end a timed exposure, after its last step.
  claim @camera.steps_left() == max(old @camera.steps_left() - 1, 0)
  claim if old @camera.steps_left() == 1 {
    @camera.timer?.subject == old @camera.timer?.subject
      and @sensor.readout.is_blank()
      and @sensor.defects.flaws == old @sensor.defects.flaws
      and @sensor.has_overflow_drains == old @sensor.has_overflow_drains
  } else {
    @sensor.carries_on_from(old @sensor)
  }

  claim if old @camera.is_locked() {
    @camera.is_locked() or (old @sensor.is_reading and not @sensor.is_reading)
  } else {
    @camera == old @camera
  }

  // A dark leaves Raw alone, and replaces the kept dark only as its readout ends.
  claim if old @camera.timer?.subject == :dark { @has_raw_of(old self) }
  claim if old @camera.is_reading_dark() and not @sensor.is_reading {
    @camera.dark?.readout == @sensor.readout
  } else {
    @camera.dark == old @camera.dark
  }

  claim @march.pace == old @march.pace
    and @hand.tool == old @hand.tool
    and @camera.length == old @camera.length

  // Until a readout begins, the buckets only ever fill.
  claim if not old @sensor.is_reading {
    every cell: Cell {
      @sensor.buckets.packets[cell].size >= (old @sensor.buckets.packets)[cell].size
    }
  }

  // With its shutter closed, a sensor with no defects neither gains nor loses any charge.
  claim if not old @sensor.is_shutter_open and (old @sensor.defects).is_flawless() {
    @sensor.collected == old @sensor.collected and @sensor.drained == old @sensor.drained
  }

  @steps += 1
  @aperture = saturate(@aperture + step_seconds * (if @sensor.is_shutter_open { 3 } else { -3 }))
  @hand.step()
  drops.age(edit @falling, step_seconds)
  shining = @lights() + @hand.lamplight(@time())
  @lens.expose(edit @sensor, edit @falling, shining, @time(), step_seconds)
  exposure.warm(edit @sensor, step_seconds, @steps)
  @march.step(edit @sensor, step_seconds)
  @camera.step(edit @sensor)
}
