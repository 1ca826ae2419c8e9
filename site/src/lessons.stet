// The script of the tour. It works the same controls that the user has.
import math { tau }
import shading { Vec2, cos, sin, smoothstep, vec2 }
import ./camera { Subject }
import ./night/land { cabin_window }
import ./night/lights
import ./rules/charge { Mishap }
import ./world { Order }

pub table Lesson | label: Str        | title: Str {
  buckets        | "Buckets"         | "How a picture is taken"
  spills         | "Spills"          | "Why bright stars grow spikes"
  haste          | "Haste"           | "Reading before the shutter closes"
  traps          | "Traps"           | "Why stars grow tails"
  defects        | "Hot and cracked" | "Lines from nowhere"
  darks          | "Dark frames"     | "Taking the heat away"
  painting       | "Light painting"  | "Drawing on the night"
}

// `expose` begins a timed frame, and lasts until its readout. `point_out` touches the pixel that
// shows a mishap best. The tour itself adds `next_lesson`, at the end of each.
pub type Cue =
  | say(Text)
  | order(Order)
  | wait(seconds: F32)
  | move(Gesture, seconds: F32, is_pressed: Bool)
  | expose(Subject)
  | finish_readout
  | point_out(Mishap)
  | point_at(Vec2)
  | next_lesson

pub type Gesture = across_the_sky | over_bright_star | by_the_counter | along_the_shore | loops

// Where the hand is, as `progress` goes from 0 to 1.
pub fn Gesture.place(self, progress: F32, time: F32) -> Vec2 {
  match self {
    :across_the_sky => vec2(12, 19).mix(vec2(29, 15), smoothstep(0, 1, progress))
    :over_bright_star => lights.brightest_star_at(time)
    :by_the_counter => vec2(49, 41)
    :along_the_shore => vec2(3 + progress * 50, 33.5 + sin(progress * 5) * 2)
    :loops =>
      vec2(7 + progress * 42 + sin(progress * tau * 3) * 7, 25 + cos(progress * tau * 3) * 8)
  }
}

// These start from an empty, sound sensor with its shutter closed, which the tour sees to.
pub fn Lesson.cues(self) -> List<Cue> {
  match self {
    :buckets => buckets()
    :spills => spills()
    :haste => haste()
    :traps => traps()
    :defects => defects()
    :darks => darks()
    :painting => painting()
  }
}

fn buckets() -> List<Cue> {
  [
    :say(
      "Each cell of the sensor is a bucket. While the shutter is open, light rains in and fills it with charge."
    ),
    :order(:shutter(true)),
    :order(:pick(:loupe)),
    :move(:across_the_sky, 4.5, false),
    :order(:shutter(false)),
    :wait(1.5),
    :say(
      "There's only one counter. So the bottom row drops into a register, which passes it along one bucket at a time."
    ),
    :order(:pace(:crawl)),
    :order(:read_out),
    :move(:by_the_counter, 5.5, false),
    :order(:pick(:lamp)),
    :order(:pace(:march)),
    :say(
      "The rows above step down, and wait their turn. Each count becomes one pixel of the picture."
    ),
    :finish_readout,
    :say("With the shutter closed and no defects, the picture is exactly what the buckets held."),
    :wait(4),
  ]
}

fn spills() -> List<Cue> {
  [
    :say(
      "A bucket holds 255 units. In a long exposure the brightest ones fill up, and spill into their neighbors."
    ),
    :order(:shutter(true)),
    :order(:pick(:loupe)),
    :move(:over_bright_star, 6, false),
    :order(:pick(:lamp)),
    :say(
      "The walls are lowest along a column, so the spill runs up and down. Photographers call it blooming."
    ),
    :wait(4),
    :order(:shutter(false)),
    :order(:read_out),
    :finish_readout,
    :point_out(:spilled),
  ]
}

fn haste() -> List<Cue> {
  [
    :say("This time we're in too much of a hurry to close the shutter before reading."),
    :order(:shutter(true)),
    :wait(3),
    :order(:read_out),
    :say(
      "Every packet that marches under the moon or a star picks up some of its light, and carries it to the wrong pixel."
    ),
    :finish_readout,
    :order(:shutter(false)),
    :wait(2),
    :point_out(:smeared),
  ]
}

fn traps() -> List<Cue> {
  [
    :say("A scratch leaves a line of traps. They do no harm while the charge is sitting still."),
    :order(:shutter(true)),
    :order(:pick(:scratch)),
    :move(:along_the_shore, 2, true),
    :wait(2.5),
    :order(:shutter(false)),
    :say(
      "But a trap holds back part of each packet, and lets it go into the ones behind. Rush the readout, and the tails grow long. Stroll, and they all but vanish."
    ),
    :wait(2),
    :order(:pace(:rush)),
    :order(:read_out),
    :finish_readout,
    :wait(4),
    :point_out(:trapped),
  ]
}

fn defects() -> List<Cue> {
  opening: List<Cue> = [
    :say(
      "A hot pixel makes charge without any light, and a crack lets charge leak away. Here are three of one, and two of the other."
    ),
    :order(:shutter(true)),
    :order(:pick(:hot_pixel)),
  ]

  opening
    + dabs([vec2(20.5, 31.5), vec2(34.5, 29.5), vec2(52.5, 35.5)])
    + [:order(:pick(:crack))]
    + dabs([vec2(5.5, 36.5), vec2(26.5, 27.5)])
    + [
      :wait(1.5),
      :order(:shutter(false)),
      :say(
        "Each is a single cell, but everything above it has to march through it. So each marks a whole line of the picture."
      ),
      :order(:read_out),
      :finish_readout,
      :wait(2),
      :point_out(:smeared),
    ]
}

fn darks() -> List<Cue> {
  opening: List<Cue> = [
    :say(
      "A real camera's hot pixels can't be polished out. Here's a timed shot with two of them, and one is right under the cabin's window."
    ),
    :order(:pick(:hot_pixel)),
  ]

  opening + dabs([vec2(30.5, 30.5), cabin_window]) + [
    :expose(:shot),
    :finish_readout,
    :say(
      "Now we do the same again with the shutter closed. This dark frame has the same red streaks, and nothing else."
    ),
    :expose(:dark),
    :finish_readout,
    :wait(1),
    :order(:view(:raw)),
    :say("Here's the shot again. Watch its streaks as we subtract the dark, pixel by pixel."),
    :wait(4),
    :order(:view(:corrected)),
    :say("The streaks are gone, and the light that was under them is still there."),
    :wait(4),
    :point_at(vec2(30.5, 24.5)),
    :say(
      "But the cabin's window has gone black. Its bucket was full in both frames, so nothing can tell us how much of that was light."
    ),
    :wait(6),
    :point_at(cabin_window),
  ]
}

fn dabs(places: [Vec2]) -> List<Cue> {
  places.flat_map(at => [Cue.order(:move_hand(at, true)), Cue.order(:lift_hand), Cue.wait(0.5)])
}

fn painting() -> List<Cue> {
  [
    :say(
      "The buckets keep all the light that has fallen on them, so a moving lamp leaves its whole path behind."
    ),
    :order(:shutter(true)),
    :order(:pick(:lamp)),
    :move(:loops, 5, true),
    :order(:shutter(false)),
    :order(:read_out),
    :finish_readout,
    :say(
      "Now try it yourself. Open the shutter, drag across the sensor, close the shutter and read out."
    ),
    :wait(6),
  ]
}
