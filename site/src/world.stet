// The night and the sensor that watches it, moving through time.
import shading
import ./exposure { Lens }
import ./march { March, Pace }
import ./night/lights { Light }
import ./rules/sensor { Sensor }

pub const steps_per_second = 60
pub const step_seconds: F32 = 1.0 / 60.0

// Something that the user asks of the world.
pub type Order =
  | shutter(is_open: Bool)
  | overflow_drains(is_on: Bool)
  | flush
  | read_out
  | pace(Pace)

// `aperture` follows the shutter from 0 to 1, a little behind, so that its blades are seen to move.
pub type World {
  pub readonly sensor: Sensor,
  pub readonly march: March = March {},
  pub readonly aperture: F32 = 0,
  lens: Lens,
  stars: List<Light>,
  steps: Int = 0,
}

pub fn World.new() -> World {
  World { sensor: Sensor(), lens: Lens(), stars: lights.catalog() }
}

pub fn World.time(self) -> F32 { F32(@steps) * step_seconds }

pub fn World.lights(self) -> List<Light> { lights.shining(@stars, @time()) }

pub fn World.obey(edit self, order: Order) {
  match order {
    :shutter(is_open) => @sensor.set_shutter(is_open)
    :overflow_drains(is_on) => @sensor.set_overflow_drains(is_on)
    :flush => @sensor.flush()
    :read_out => @sensor.start_readout()
    :pace(pace) => @march.pace = pace
  }
}

pub fn World.step(edit self) {
  @steps += 1
  @aperture =
    shading.saturate(@aperture + step_seconds * (if @sensor.is_shutter_open { 3 } else { -3 }))
  @lens.expose(edit @sensor, @lights(), @time(), step_seconds)
  @march.step(edit @sensor, step_seconds)
}
