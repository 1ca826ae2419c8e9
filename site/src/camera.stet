// The camera round the sensor. It takes timed shots and darks, and keeps the picture's views.
import ./march { Pace }
import ./rules/charge { Packet, is_only_heat }
import ./rules/readout { Readout }
import ./rules/sensor { Sensor }
import ./setup { Match, Setup, compare }
import ./world { steps_per_second }

pub table Length | seconds: Int {
  one            | 1
  two            | 2
  four           | 4
  eight          | 8
}

pub const first_length = Length.four

pub type Subject = shot | dark

pub table View | label: Str  | title: Str {
  raw          | "Raw"       | "Picture"
  dark         | "Dark"      | "Dark frame"
  corrected    | "Corrected" | "Corrected"
}

// A timed frame that's under way. It's being read out once there are no steps left.
pub data Timer { subject: Subject, steps_left: Size, setup: Setup }

pub data Dark { readout: Readout, setup: Setup }

data Raw { readout: Readout, is_exact: Bool }

// The sensor only has its latest readout. While that's a dark's, Raw is `set_aside`. `dark` is the
// last one that was finished, and `raw_setup` is none unless Raw is a finished shot.
pub type Camera {
  pub readonly length: Length = first_length,
  pub readonly timer: Timer? = none,
  pub readonly view: View = :raw,
  pub readonly dark: Dark? = none,
  pub readonly raw_setup: Setup? = none,
  set_aside: Raw? = none,
}
  // The dark that's kept is whole, and has no light in it.
  claim if @dark is some(dark) {
    dark.readout.is_finished() and is_only_heat(dark.readout.picture)
  }

// What has to hold between a camera and its sensor, after each order and each step.
pub spec fn Camera.is_in_step_with(self, sensor: Sensor, pace: Pace) -> Bool {
  // No view is shown without its dark, and Raw is never a dark's readout.
  if not @offers(@view) { return false }
  if sensor.is_reading and (@set_aside is not none) != @is_reading_dark() { return false }
  if sensor.is_reading and not @is_reading_dark() and @raw_setup is not none { return false }

  // The shutter is open for just a shot's exposure, and the readout follows that at once.
  timer = @timer else return true
  sensor.is_shutter_open == (timer.subject == :shot and timer.steps_left > 0)
    and sensor.is_reading == (timer.steps_left == 0)
    and (timer.subject == :shot or sensor.reads_only_heat())
    and timer.setup.length == @length
    and timer.setup.is_true_of(pace, sensor)
}

pub fn Camera.new() -> Camera { Camera {} }

// While a timed frame is under way, the shutter, Read out and the length are the camera's.
pub fn Camera.is_locked(self) -> Bool { @timer is not none }

pub fn Camera.is_taking_dark(self) -> Bool { @timer?.subject == :dark }

// How much longer the timed exposure has to run. It's 0 if there's none.
pub fn Camera.steps_left(self) -> Int { @timer?.steps_left else 0 }

pub fn Camera.set_length(edit self, length: Length) { @length = length }

// ## Taking frames

// Begins a timed frame, on a sensor that has just been flushed.
pub fn Camera.shoot(edit self, edit sensor: Sensor, subject: Subject, pace: Pace) {
  sensor.set_shutter(subject == :shot)
  @timer = Timer {
    subject,
    steps_left: @length.seconds * steps_per_second,
    setup: Setup(@length, pace, sensor),
  }
}

// This follows every order, so that even a change that's undone at once is seen.
pub fn Camera.watch(edit self, sensor: Sensor, pace: Pace) {
  if edit @timer is some(timer) { timer.setup.watch(pace, sensor) }
}

// Begins a new Raw, unless a readout is under way.
pub fn Camera.read_out(edit self, edit sensor: Sensor) {
  if sensor.is_reading { return }
  (@set_aside, @raw_setup) = (none, none)
  if @view == :dark { @view = :raw }
  sensor.start_readout()
}

fn Camera.read_dark(edit self, edit sensor: Sensor) {
  if @set_aside is none {
    @set_aside = Raw { readout: sensor.readout, is_exact: sensor.is_exact }
  }

  @view = :dark
  sensor.start_readout()
}

// Drains the sensor, and cancels any timed frame.
pub fn Camera.flush(edit self, edit sensor: Sensor) {
  sensor.flush()
  if @timer.take() is not none { sensor.set_shutter(false) }
  if not @offers(@view) { @view = :raw }
}

pub fn Camera.discard_dark(edit self) {
  @dark = none
  if not @offers(@view) { @view = :raw }
}

// This comes at the end of each of the world's steps, once its light has fallen.
pub fn Camera.step(edit self, edit sensor: Sensor) {
  proved require if @is_reading_dark() and not sensor.is_reading {
    sensor.readout.is_finished() and is_only_heat(sensor.readout.picture)
  }

  edit timer = @timer else return
  if timer.steps_left > 0 {
    timer.steps_left -= 1
    if timer.steps_left > 0 { return }
    sensor.set_shutter(false)
    if timer.subject == :dark { @read_dark(edit sensor) } else { @read_out(edit sensor) }
  } else if not sensor.is_reading {
    match timer.subject {
      :shot => @raw_setup = timer.setup
      :dark => @dark = Dark { readout: sensor.readout, setup: timer.setup }
    }

    @timer = none
  }
}

// ## Views

pub fn Camera.is_reading_dark(self) -> Bool {
  @timer is some(Timer { subject: :dark, steps_left: 0, .. })
}

// Whether a view has the dark that it needs.
pub fn Camera.offers(self, view: View) -> Bool {
  match view {
    :raw => true
    :dark => @dark is not none or @is_reading_dark()
    :corrected => @dark is not none
  }
}

pub fn Camera.show(edit self, view: View) {
  if @offers(view) { @view = view }
}

pub fn Camera.raw(self, sensor: Sensor) -> read Readout {
  if @set_aside is some(raw) { raw.readout } else { sensor.readout }
}

// The readout that the chosen view is made from.
pub fn Camera.shown(self, sensor: Sensor) -> read Readout {
  if @view != :dark { return @raw(sensor) }
  if @dark is some(dark) and not @is_reading_dark() { dark.readout } else { sensor.readout }
}

// The picture that the chosen view subtracts from that. It's empty, except in Corrected.
pub fn Camera.subtracted(self) -> [Packet] {
  if @view == :corrected and @dark is some(dark) { dark.readout.picture } else { [] }
}

// Whether the counter is adding pixels to the chosen view.
pub fn Camera.is_building(self, sensor: Sensor) -> Bool {
  sensor.is_reading and (@view == :dark) == @is_reading_dark()
}

// What a view is headed by.
pub type Caption = blank | counting(cells: Int) | finished | exact | corrected(Match)

pub fn Camera.raw_caption(self, sensor: Sensor) -> Caption {
  counted = @raw(sensor).picture.size
  if sensor.is_reading and not @is_reading_dark() { return :counting(counted) }
  if counted == 0 { return :blank }
  if @set_aside?.is_exact else sensor.is_exact { :exact } else { :finished }
}

pub fn Camera.caption(self, sensor: Sensor) -> Caption {
  claim @view == :raw or result != :exact

  match (@view, @raw_caption(sensor)) {
    (:dark, _) if @is_reading_dark() => :counting(sensor.readout.picture.size)
    (:dark, _) => :finished
    (:corrected, :finished | :exact) => {
      dark = @dark else panic("Corrected is shown without a dark.")
      :corrected(compare(@raw_setup, dark.setup))
    }
    (_, caption) => caption
  }
}
