// The buttons under the bench, and the ledger of charge.
import icons { Icon }
import ./march { Pace }
import ./session { send }

pub view Controls() {
  live is_open = session.status.is_shutter_open

  <div class="controls">
    <div class="row">
      <button class="primary shutter" on.click={send(:shutter(not @is_open))}>
        <Icon name={icons.aperture}/>
        if @is_open { "Close shutter" } else { "Open shutter" }
      </button>
      <button disabled={session.status.is_reading} on.click={send(:read_out)}>
        <Icon name={icons.arrow_down_to_line}/>"Read out"
      </button>
      <button on.click={send(:flush)}><Icon name={icons.droplets}/>"Flush"</button>
    </div>
    <div class="segmented" role="group" aria-label="Pace of the readout">
      for pace in Pace.all {
        <button aria-pressed={session.status.pace == pace} on.click={send(:pace(pace))}>
          {pace.label}
        </button>
      }
    </div>
    <label>
      <input
        type="checkbox"
        role="switch"
        checked={session.status.has_overflow_drains}
        on.change={send(:overflow_drains(checked))}
      />
      "Overflow drains"
    </label>
  </div>
}

pub view Ledger() {
  <dl class="ledger">
    <Entry label="Collected" units={session.status.collected}/>
    <Entry label="On the sensor" units={session.status.on_sensor}/>
    <Entry label="Read out" units={session.status.read_out}/>
    <Entry label="Drained" units={session.status.drained}/>
  </dl>
}

view Entry(label: Str, units: Int) {
  <div><dd>{units.with_commas()}</dd><dt>{label}</dt></div>
}
