// Plays the lessons, one after another, for as long as nobody takes over.
import ./lessons { Cue, Lesson }
import ./places { cell_under }
import ./rules/charge { Mishap, Packet }
import ./rules/grid { Cell, row_of }
import ./rules/sensor { Sensor }
import ./world { World, step_seconds }

const seconds_to_point: F32 = 6

// An exposure may run over by this much, so that a pointer can cross the picture without harm.
const seconds_of_grace: F32 = 0.5

// `elapsed` is the time since the cue at `position` began.
pub type Tour {
  pub readonly lesson: Lesson,
  pub readonly words: Text = "",
  cues: List<Cue>,
  position: Size = 0,
  elapsed: F32 = 0,
}

pub fn Tour.new(lesson: Lesson) -> Tour { Tour { lesson, cues: lesson.cues() } }

// While the user `is_looking` at the picture, the tour doesn't open the shutter, replace the
// picture or point at it.
pub fn Tour.step(edit self, edit world: World, is_looking: Bool) {
  while @cues.get(@position) is some(cue) {
    if is_looking and cue is :order(:shutter(true) | :view(_)) | :point_out(_) | :point_at(_) {
      return
    }

    // Light and heat don't wait, so a lesson whose exposure has run too long begins again.
    if is_looking and cue is :order(:read_out) {
      @elapsed += step_seconds
      if @elapsed > seconds_of_grace and is_gathering(world.sensor) { self = Tour(@lesson) }
      return
    }

    // A timed frame would read itself out, so it's cancelled at its last step, and taken again.
    if is_looking and cue is :expose(_) {
      if world.camera.steps_left() == 1 { world.obey(:flush) }
      return
    }

    if not @perform(edit world, cue) {
      @elapsed += step_seconds
      return
    }

    (@position, @elapsed) = (@position + 1, 0)
  }

  if not is_looking {
    self = Tour(Lesson.all[(Int(@lesson) + 1) % Lesson.all.size])
  }
}

fn is_gathering(sensor: Sensor) -> Bool {
  sensor.is_shutter_open or sensor.defects.flaws.has(:hot_pixel)
}

// Does one step's worth of a cue, and returns whether it's over.
fn Tour.perform(edit self, edit world: World, cue: Cue) -> Bool {
  match cue {
    :say(words) => @words = words
    :order(order) => world.obey(order)
    :wait(seconds) => return @elapsed >= seconds
    :expose(subject) => {
      if not world.camera.is_locked() { world.obey(:shoot(subject)) }
      return world.camera.steps_left() == 1
    }
    :finish_readout => return not world.sensor.is_reading and not world.camera.is_locked()
    :move(gesture, seconds, is_pressed) => {
      world.obey(:move_hand(gesture.place(@elapsed / seconds, world.time()), is_pressed))
      if @elapsed < seconds { return false }
      world.obey(:lift_hand)
    }
    :point_out(mishap) => {
      if @elapsed == 0 or world.touched_pixel is none {
        world.obey(:touch_pixel(best_example(world.shown().picture, mishap)))
      }

      return @finish_pointing(edit world)
    }
    :point_at(place) => {
      world.obey(:touch_pixel(cell_under(place)))
      return @finish_pointing(edit world)
    }
  }

  true
}

fn Tour.finish_pointing(self, edit world: World) -> Bool {
  if @elapsed < seconds_to_point { return false }
  world.obey(:touch_pixel(none))
  true
}

// The pixel that has the most charge from a bright light, carried the farthest in this way.
fn best_example(picture: [Packet], mishap: Mishap) -> Cell? {
  scores = List.filled_by(picture.size, pixel => {
    picture[pixel].sum(unit => {
      is_example = unit.mishap == mishap and unit.source != :sky
      if is_example { min((row_of(unit.home) - row_of(pixel)).abs(), 8) } else { 0 }
    })
  })

  Cell.of(try scores.find(try scores.max()))
}
