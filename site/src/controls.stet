// The buttons around the bench, and the ledger of charge.
import icons { Icon }
import ./camera { Length, View }
import ./hand { Tool }
import ./lessons { Lesson }
import ./march { Pace }
import ./session { send }

pub view TourButtons() {
  <nav aria-label="The tour">
    if session.status.lesson is none {
      <button class="small" on.click={session.ask(:start_tour(:buckets))}>
        <Icon name={icons.play}/>"Play the tour"
      </button>
    } else {
      <button class="small" on.click={session.ask(:stop_tour)}>
        <Icon name={icons.hand}/>"Take over"
      </button>
    }
    for lesson in Lesson.all {
      <button
        class="small ghost"
        aria-pressed={session.status.lesson == lesson}
        on.click={session.ask(:start_tour(lesson))}
      >
        {lesson.label}
      </button>
    }
  </nav>
}

pub view Controls() {
  <div class="controls">
    <ShutterButtons/>
    <Paces/>
    <Tools/>
    <TimedShots/>
    <Views/>
  </div>
}

view ShutterButtons() {
  live is_open = session.status.is_shutter_open
  live is_locked = session.status.timed is not none

  <fieldset class="camera">
    <legend>"Camera"</legend>
    <button class="primary shutter" disabled={@is_locked} on.click={send(:shutter(not @is_open))}>
      <Icon name={icons.aperture}/>
      if @is_open { "Close shutter" } else { "Open shutter" }
    </button>
    <button disabled={@is_locked or session.status.is_reading} on.click={send(:read_out)}>
      <Icon name={icons.arrow_down_to_line}/>"Read out"
    </button>
    <button data-tip="Drain all of the charge" on.click={send(:flush)}>"Flush"</button>
  </fieldset>
}

view TimedShots() {
  live is_locked = session.status.timed is not none
  live is_busy = @is_locked or session.status.is_reading

  <fieldset>
    // On a phone, the sensor's heading may have scrolled away, so the time left is here too.
    <legend>{session.status.countdown() else "Timed shots"}</legend>
    <div class="segmented">
      for length in Length.all {
        <button
          aria-pressed={session.status.length == length}
          disabled={@is_locked}
          on.click={send(:length(length))}
        >
          "{length.seconds} s"
        </button>
      }
    </div>
    <button disabled={@is_busy} on.click={send(:shoot(:shot))}>
      <Icon name={icons.camera}/>"Take a shot"
    </button>
    <button disabled={@is_busy} on.click={send(:shoot(:dark))}>
      <Icon name={icons.camera_off}/>"Take a dark"
    </button>
  </fieldset>
}

view Views() {
  <fieldset>
    <legend>"View of the picture"</legend>
    <div class="segmented">
      for choice in View.all {
        <button
          aria-pressed={session.status.view == choice}
          disabled={not session.status.offered.has(choice)}
          on.click={send(:view(choice))}
        >
          {choice.label}
        </button>
      }
    </div>
  </fieldset>
}

view Paces() {
  <fieldset>
    <legend>"Pace of the readout"</legend>
    <div class="segmented">
      for pace in Pace.all {
        <button aria-pressed={session.status.pace == pace} on.click={send(:pace(pace))}>
          {pace.label}
        </button>
      }
    </div>
  </fieldset>
}

view Tools() {
  <fieldset>
    <legend>"Touch the sensor with"</legend>
    <div class="segmented">
      for tool in Tool.all {
        <button
          aria-pressed={session.status.tool == tool}
          data-tip={tool.tip}
          on.click={send(:pick(tool))}
        >
          {tool.label}
        </button>
      }
    </div>
    <button disabled={session.status.is_flawless} on.click={send(:mend_all)}>"Mend all"</button>
  </fieldset>
}

pub view DrainSwitch() {
  <label data-tip="Full buckets spill into the drain, and not into their neighbors">
    <input
      type="checkbox"
      role="switch"
      checked={session.status.has_overflow_drains}
      on.change={send(:overflow_drains(checked))}
    />
    "Overflow drains"
  </label>
}

pub view Ledger() {
  <dl class="ledger">
    <Entry label="Collected" units={session.status.collected}/>
    <Entry label="On the sensor" units={session.status.on_sensor}/>
    <Entry label="Read out" units={session.status.read_out}/>
    <Entry label="Drained" units={session.status.drained}/>
  </dl>
}

view Entry(label: Str, units: Int) {
  <div><dt>{label}</dt><dd>{units.with_commas()}</dd></div>
}
