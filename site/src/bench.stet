// The sensor and the picture. These elements are empty, since the canvas shows through them.
import ./pad { Pad }
import ./places { cell_under }
import ./rules/grid { cell_count }
import ./session { Status, send }
import ./story { Story }

pub view Bench() {
  <div class="bench">
    <section class="sensor">
      <h2>"Sensor" <span>{sensor_state(session.status)}</span></h2>
      <Pad
        id="sensor"
        aria-label="The sensor. Move with the arrow keys, and hold Space to use the tool."
        on.touch={send(
          if value is some(touch) { :move_hand(touch.at, touch.is_pressed) } else { :lift_hand }
        )}
      />
      if session.status.is_reading {
        <p class="count" aria-label="The counter">"{session.status.last_count}"</p>
      }
    </section>
    <section class="picture">
      <h2>"Picture" <span>{picture_state(session.status)}</span></h2>
      <Pad
        id="picture"
        aria-label="The picture. Move with the arrow keys to learn where a pixel's charge began."
        on.touch={send(
          :touch_pixel(if value is some(touch) { cell_under(touch.at) } else { none })
        )}
      />
      <div class="notes" role="status">
        if session.touched is some(story) { <PixelStory story={story}/> }
      </div>
    </section>
  </div>
}

view PixelStory(story: Story) {
  <h3>{story.title}</h3>
  <ul>
    for line in story.lines key line.mishap {
      <li class.stray={line.mishap != :undisturbed}><b>"{line.units}"</b>" {line.text}"</li>
    }
    if story.is_above_crack {
      <li>"Charge from here has to pass a crack, which drains it."</li>
    }
  </ul>
}

fn sensor_state(status: Status) -> Str {
  match (status.is_shutter_open, status.is_reading) {
    (true, true) => "Marching with the shutter open"
    (true, false) => "Collecting light"
    (false, true) => "Marching in the dark"
    (false, false) => "Shutter closed"
  }
}

fn picture_state(status: Status) -> Text {
  if status.is_reading {
    return "{status.cells_counted.with_commas()} of {cell_count.with_commas()} cells"
  }

  if status.cells_counted == 0 { return "Nothing read yet" }
  if status.is_faithful { "An exact copy of what the buckets held" } else { "Finished" }
}
