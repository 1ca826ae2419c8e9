// Runs the world, and connects it to the page's controls. The world itself is too large to be a var
// that views follow, so they send it orders, and read a small summary of it.
import browser
import gpu
import ./camera { Caption, Length, Subject, View, first_length }
import ./draw/scene
import ./hand { Tool }
import ./lessons { Lesson }
import ./march { Pace }
import ./show { Deed, Request, Show }
import ./story { Story }
import ./world { Order, steps_per_second }

pub data Status {
  lesson: Lesson? = none,
  narration: Text = "",
  is_shutter_open: Bool = false,
  has_overflow_drains: Bool = false,
  is_reading: Bool = false,
  is_reading_closed_and_cold: Bool = false,
  length: Length = first_length,
  timed: Subject? = none,
  steps_left: Int = 0,
  pace: Pace = :march,
  tool: Tool = :lamp,
  is_flawless: Bool = true,
  view: View = :raw,
  offered: List<View> = [:raw],
  caption: Caption = :blank,
  last_count: Int = 0,
  collected: Int = 0,
  read_out: Int = 0,
  drained: Int = 0,
  on_sensor: Int = 0,
}

// The time is rounded up, so that it doesn't reach 0 while the exposure is still running.
pub fn Status.countdown(self) -> Text? {
  subject = try @timed
  if @steps_left == 0 { return none }
  tenths = (@steps_left * 10).ceil_div(steps_per_second)
  "Taking a {subject.name}, {tenths / 10}.{tenths % 10} s left"
}

pub var status = Status {}
pub var touched: Story? = none
pub var has_gpu: Bool? = none
var screen: HTMLCanvasElement? = none
var requests: List<Request> = []

pub fn draw_on(canvas: HTMLCanvasElement) { @screen = canvas }

pub fn ask(request: Request) { @requests.push(request) }

pub fn send(order: Order) { ask(:order(order)) }

pub fn report(deed: Deed) { ask(:deed(deed)) }

// A browser may take its GPU away, as after a long sleep, and then have none for a while.
task find_gpu {
  loop {
    @has_gpu = await gpu.start()
    if @has_gpu == true {
      await gpu.lost()
      @has_gpu = none
    }

    await sleep(2s)
  }
}

// Nothing of the world is kept on the GPU, so it carries on if that's lost.
task play {
  var show = Show()
  if not Window.matches_media("(prefers-reduced-motion: reduce)") {
    show.handle(:start_tour(:buckets))
  }

  var last_frame = await Window.next_frame(), steps_due = 0.25
  loop {
    now = await Window.next_frame()
    for request in @requests.take() { show.handle(request) }

    // Steps are all the same length. A hidden tab gets no frames, so the gap is limited.
    steps_due = min(steps_due + (now - last_frame) * steps_per_second / 1000.0, 6.25)
    last_frame = now
    while steps_due >= 1 {
      show.step()
      steps_due -= 1
    }

    world = show.world
    @status = status_of(show)
    @touched = world.touched_pixel.map(pixel => world.story_of(pixel))
    if @has_gpu == true and @screen is some(canvas) { scene.draw(world, canvas) }
  }
}

fn status_of(show: Show) -> Status {
  world = show.world
  sensor = world.sensor
  Status {
    lesson: show.tour?.lesson,
    narration: show.tour?.words else "",
    is_shutter_open: sensor.is_shutter_open,
    has_overflow_drains: sensor.has_overflow_drains,
    is_reading: sensor.is_reading,
    is_reading_closed_and_cold: sensor.is_reading_closed_and_cold(),
    length: world.camera.length,
    timed: world.camera.timer?.subject,
    steps_left: world.camera.steps_left(),
    pace: world.march.pace,
    tool: world.hand.tool,
    is_flawless: sensor.defects.is_flawless(),
    view: world.camera.view,
    offered: View.all.filter(view => world.camera.offers(view)),
    caption: world.camera.caption(sensor),
    last_count: sensor.readout.picture.last()?.size else 0,
    collected: sensor.collected,
    read_out: sensor.read_out,
    drained: sensor.drained,
    on_sensor: sensor.on_sensor(),
  }
}
