// The sensor and the picture. These elements are empty, since the canvas shows through them.
import ./camera { Caption }
import ./grip { Touch }
import ./notes { Notes }
import ./pad { Pad }
import ./places { cell_under }
import ./rules/grid { cell_count }
import ./session { Status, report, send }

pub view Bench() {
  <div class="bench">
    <section class="sensor">
      <h2>"Sensor" <span>{sensor_state(session.status)}</span></h2>
      <Pad
        id="sensor"
        aria-label="The sensor. Move with the arrow keys, and hold Space to use the tool."
        on.touch={touch_sensor(value)}
      />
      if session.has_gpu == false {
        <p class="alert warning">"This page needs WebGPU to draw the sensor."</p>
      }
      <p class="caption register">"Register →"</p>
      <p class="caption count">
        if session.status.is_reading { "{session.status.last_count}" } else { "Counter" }
      </p>
    </section>
    <section class="picture">
      <h2>{session.status.view.title} <span>{picture_state(session.status.caption)}</span></h2>
      <Pad
        id="picture"
        aria-label="The picture. Move with the arrow keys to learn where a pixel's charge began."
        on.touch={touch_picture(value)}
        on.lift={report(:lift_finger)}
        on.escape={report(:press_escape)}
      />
      <Notes/>
    </section>
  </div>
}

fn touch_sensor(touch: Touch?) {
  send(if touch is some(seen) { :move_hand(seen.at, seen.is_pressed) } else { :lift_hand })
}

fn touch_picture(touch: Touch?) {
  pixel = if touch is some(seen) { cell_under(seen.at) } else { none }
  report(if pixel is some(cell) { :touch_pixel(cell) } else { :leave_picture })
  if touch?.is_pressed == true { report(:press_picture) }
}

fn sensor_state(status: Status) -> Text {
  if status.countdown() is some(countdown) { return countdown }
  match (status.is_shutter_open, status.is_reading) {
    (true, true) => "Marching with the shutter open"
    (true, false) => "Collecting light"
    (false, true) => "Marching in the dark"
    (false, false) => "Shutter closed"
  }
}

fn picture_state(caption: Caption) -> Text {
  match caption {
    :blank => "Nothing read yet"
    :counting(cells) => "{cells.with_commas()} of {cell_count.with_commas()} cells"
    :finished => "Finished"
    :exact => "An exact copy of what the buckets held"
    :corrected(verdict) => verdict.heading
  }
}
