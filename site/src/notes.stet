// The words under the picture. They tell of a touched pixel, or else the tour, or else what to try.
import ./camera { View }
import ./rules/charge { capacity }
import ./rules/grid { cell_count }
import ./session { Status }
import ./story { Story }

pub view Notes() {
  // A tap's click would go to whatever was under the words by then, so it's prevented.
  <div
    class="notes"
    class.pixel={session.touched is not none}
    role="status"
    on.pointerup={session.report(:press_words)}
    on.touchend.prevent={}
  >
    if session.touched is some(story) {
      <PixelStory story={story}/>
    } else if session.status.lesson is some(lesson) {
      <h3>{lesson.title}</h3>
      <p>{session.status.narration}</p>
    } else {
      (title, advice) = hint(session.status)
      <h3>{title}</h3>
      <p>{why_no_ray(session.status) else advice}</p>
    }
  </div>
}

view PixelStory(story: Story) {
  <h3>{story.title}</h3>
  <ul>
    for line in story.lines key line.mishap {
      <li class.stray={line.mishap != :undisturbed}><b>"{line.units}"</b>" {line.text}"</li>
    }
    for line in story.defect_lines { <li>{line}</li> }
    if story.dark_line is some(line) { <li>{line}</li> }
  </ul>
}

// Without this, a press that does nothing would look like a fault.
fn why_no_ray(status: Status) -> Str? {
  if status.tool != :cosmic_ray { return none }
  if status.timed == :dark {
    return "A dark holds only heat here, so a cosmic ray can't strike it."
  }

  if not status.is_reading_closed_and_cold { return none }
  "With the shutter closed and no hot pixel, a cosmic ray can't strike the rows that are still to be read."
}

const flooded = cell_count * capacity / 2

fn hint(status: Status) -> (Str, Str) {
  if status.timed == :shot and not status.is_reading {
    (
      "Taking a shot",
      "The shutter will close by itself, and the readout will follow. Flush to cancel.",
    )
  } else if status.timed == :dark and not status.is_reading {
    (
      "Taking a dark",
      "The shutter stays closed, so only heat can fill the buckets. Flush to cancel.",
    )
  } else if status.is_reading and status.pace == :pause {
    ("The march is paused", "Choose a pace to carry on, or flush the sensor to start again.")
  } else if status.is_reading and status.is_shutter_open {
    (
      "The shutter is still open",
      "Light is landing on charge that has already moved, so it will smear.",
    )
  } else if status.is_reading {
    (
      "Marching to the counter",
      "Crawl to follow single buckets. Rush to give any traps longer tails.",
    )
  } else if status.view == :dark and not status.is_shutter_open {
    (
      "This is the dark frame",
      "It caught only heat, with the shutter closed. Choose Corrected to subtract it from your picture.",
    )
  } else if status.view == :corrected and not status.is_shutter_open {
    (
      "The dark is subtracted",
      "Each pixel is Raw less the dark frame. If the two match, that cures a hot pixel's streak.",
    )
  } else if status.on_sensor > flooded {
    (
      "The sensor is flooding",
      "That's a very long exposure. Read it out to see the spills, or flush it and start again.",
    )
  } else if status.is_shutter_open {
    (
      "Collecting light",
      "Drag across the sensor to use your tool. Then close the shutter, and read out.",
    )
  } else if status.on_sensor > 0 {
    (
      "The buckets are holding charge",
      "Read it out, or open the shutter to add more. Touch any streak in the picture to see where it began.",
    )
  } else {
    (
      "The buckets are empty",
      "Open the shutter to let light in. Touch any streak in the picture to see where it began.",
    )
  }
}

test "a view's hint comes before any about the buckets, but gives way to a camera that's at work" {
  (view, title) =
    each((View.dark, "This is the dark frame"), (View.corrected, "The dark is subtracted"))
  idle = Status { view, on_sensor: each(0, 1, flooded + 1) }
  expect hint(idle).0 == title
  for busy in [
    Status { ..idle, is_shutter_open: true },
    Status { ..idle, is_reading: true },
    Status { ..idle, timed: :dark },
  ] {
    expect hint(busy) == hint(Status { ..busy, view: :raw })
  }
}
