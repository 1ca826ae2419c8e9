// Plays the lessons, one after another, for as long as nobody takes over.
import ./camera { first_length }
import ./lessons { Cue, Lesson }
import ./places { cell_under }
import ./rules/charge { Mishap, Packet }
import ./rules/grid { Cell, row_of }
import ./rules/sensor { Sensor }
import ./world { World, step_seconds }

const seconds_to_point: F32 = 6

// An exposure may run over by this much, so that a pointer can cross the picture without harm.
const seconds_of_grace: F32 = 0.5

// `elapsed` is how long the cue at `position` has been playing, which leaves out any wait for the
// user. `readout_delay` is how long that cue has been kept waiting, if it's a readout.
pub type Tour {
  pub readonly lesson: Lesson,
  pub readonly words: Text = "",
  cues: List<Cue>,
  position: Size = 0,
  elapsed: F32 = 0,
  readout_delay: F32 = 0,
}

// Every lesson begins with these, which undo whatever the user, another lesson or an abandoned try
// at this one has left. None of them waits for the user. The flush comes first, since a timed frame
// locks the shutter and the length until then.
const fresh_start: List<Cue> = [
  :order(:flush),
  :order(:shutter(false)),
  :order(:length(first_length)),
  :order(:discard_dark),
  :order(:mend_all),
  :order(:overflow_drains(false)),
  :order(:pace(:march)),
  :order(:pick(:lamp)),
]

pub fn Tour.new(lesson: Lesson) -> Tour {
  Tour { lesson, cues: fresh_start + lesson.cues() + [:next_lesson] }
}

// Plays cues until one of them takes time, or has to wait because the user `is_looking` at a pixel.
// This comes just before each of the world's steps.
pub fn Tour.step(edit self, edit world: World, is_looking: Bool) {
  loop {
    cue = @cues[@position]
    if is_looking and would_disturb(cue) {
      @wait_at(edit world, cue)
      return
    }

    match @perform(edit world, cue) {
      :cue_over => (@position, @elapsed, @readout_delay) = (@position + 1, 0, 0)
      :unfinished => {
        @elapsed += step_seconds
        return
      }
      :lesson_over => {
        self = Tour(Lesson.all[(Int(@lesson) + 1) % Lesson.all.size])
        return
      }
    }
  }
}

// ## Waiting for the user

// Whether a cue would begin an exposure, replace the picture, point at it or leave the lesson.
fn would_disturb(cue: Cue) -> Bool {
  cue is :order(:shutter(true) | :read_out | :view(_))
    | :expose(_)
    | :point_out(_)
    | :point_at(_)
    | :next_lesson
}

// Light and heat don't wait, so an exposure that's under way may have to be given up.
fn Tour.wait_at(edit self, edit world: World, cue: Cue) {
  match cue {
    // The fresh start throws the spoiled exposure away. The lesson then waits to open the shutter.
    :order(:read_out) => {
      @readout_delay += step_seconds
      if @readout_delay > seconds_of_grace and is_gathering(world.sensor) { self = Tour(@lesson) }
    }

    // A timed frame would read itself out, so it's cancelled. `perform` then takes it again.
    :expose(_) => if is_about_to_read(world) { world.obey(:flush) }
    else => {}
  }
}

fn is_gathering(sensor: Sensor) -> Bool {
  sensor.is_shutter_open or sensor.defects.flaws.has(:hot_pixel)
}

// Whether a timed frame's readout will begin in the world's next step.
fn is_about_to_read(world: World) -> Bool { world.camera.steps_left() == 1 }

// ## Playing a cue

type Progress = unfinished | cue_over | lesson_over

// Does one step's worth of a cue.
fn Tour.perform(edit self, edit world: World, cue: Cue) -> Progress {
  match cue {
    :say(words) => @words = words
    :order(order) => world.obey(order)
    :wait(seconds) => if @elapsed < seconds { return :unfinished }

    // This lasts until the last moment at which `wait_at` could cancel the frame. If it lasted any
    // longer, a frame that was read out during a wait would look cancelled, and be taken again.
    :expose(subject) => {
      if not world.camera.is_locked() { world.obey(:shoot(subject)) }
      if not is_about_to_read(world) { return :unfinished }
    }
    :finish_readout => if world.sensor.is_reading or world.camera.is_locked() { return :unfinished }
    :move(gesture, seconds, is_pressed) => {
      world.obey(:move_hand(gesture.place(@elapsed / seconds, world.time()), is_pressed))
      if @elapsed < seconds { return :unfinished }
      world.obey(:lift_hand)
    }

    // The search is slow, so it's only made when no pixel is chosen. That's as the cue begins, and
    // again whenever the user has been over the picture, which takes the tour's pixel away.
    :point_out(mishap) => {
      if world.touched_pixel is none {
        world.obey(:touch_pixel(best_example(world.shown().picture, mishap)))
      }

      return @finish_pointing(edit world)
    }
    :point_at(place) => {
      world.obey(:touch_pixel(cell_under(place)))
      return @finish_pointing(edit world)
    }
    :next_lesson => return :lesson_over
  }

  :cue_over
}

fn Tour.finish_pointing(self, edit world: World) -> Progress {
  if @elapsed < seconds_to_point { return :unfinished }
  world.obey(:touch_pixel(none))
  :cue_over
}

// The pixel that has the most charge from a bright light, carried the farthest in this way.
fn best_example(picture: [Packet], mishap: Mishap) -> Cell? {
  scores = List.filled_by(picture.size, pixel => {
    picture[pixel].sum(unit => {
      is_example = unit.mishap == mishap and unit.source != :sky
      if is_example { min((row_of(unit.home) - row_of(pixel)).abs(), 8) } else { 0 }
    })
  })

  Cell.of(try scores.find(try scores.max()))
}
