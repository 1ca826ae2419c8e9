// The camera round the sensor, which takes timed shots.
import ./rules/sensor { Sensor }
import ./world { steps_per_second }

pub table Length | seconds: Int {
  one            | 1
  two            | 2
  four           | 4
  eight          | 8
}

pub const first_length = Length.four

// A timed frame that's under way. It's being read out once there are no steps left.
pub data Timer { steps_left: Size }

pub type Camera { pub readonly length: Length = first_length, pub readonly timer: Timer? = none }

pub fn Camera.new() -> Camera { Camera {} }

// While a timed frame is under way, the shutter, Read out and the length are the camera's.
pub fn Camera.is_locked(self) -> Bool { @timer is not none }

// How much longer the timed exposure has to run. It's 0 if there's none.
pub fn Camera.steps_left(self) -> Int { @timer?.steps_left else 0 }

pub fn Camera.set_length(edit self, length: Length) { @length = length }

// Begins a timed frame, on a sensor that has just been flushed.
pub fn Camera.shoot(edit self, edit sensor: Sensor) {
  sensor.set_shutter(true)
  @timer = Timer { steps_left: @length.seconds * steps_per_second }
}

// Drains the sensor, and cancels any timed frame.
pub fn Camera.flush(edit self, edit sensor: Sensor) {
  sensor.flush()
  if @timer.take() is not none { sensor.set_shutter(false) }
}

// This comes at the end of each of the world's steps, once its light has fallen.
pub fn Camera.step(edit self, edit sensor: Sensor) {
  edit timer = @timer else return
  if timer.steps_left == 0 {
    if not sensor.is_reading { @timer = none }
    return
  }

  timer.steps_left -= 1
  if timer.steps_left == 0 {
    sensor.set_shutter(false)
    sensor.start_readout()
  }
}
