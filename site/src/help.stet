// The keyboard's shortcuts, and the dialog that lists them and explains the sensor.
import widgets/dialog
import widgets/shortcuts { Command }
import ./camera { Length }
import ./hand { Tool }
import ./march { Pace }
import ./rules/charge { capacity }
import ./session { Status }
import ./world { Order }

pub live commands = commands_for(session.status)

pub fn commands_for(status: Status) -> List<Command<Order>> {
  slower = Pace.all[max(Int(status.pace) - 1, 0)]
  faster = Pace.all[min(Int(status.pace) + 1, Pace.all.size - 1)]
  next_length = Length.all[(Int(status.length) + 1) % Length.all.size]
  next_view = status.offered.first_where(view => Int(view) > Int(status.view)) else :raw
  buttons: List<Command<Order>> = [
    Command { id: :shutter(not status.is_shutter_open), label: "Work the shutter", keys: "s" },
    Command { id: :read_out, label: "Read out", keys: "r" },
    Command { id: :flush, label: "Flush", keys: "f" },
    Command { id: :length(next_length), label: "Next length", keys: "l" },
    Command { id: :shoot(:shot), label: "Take a shot", keys: "t" },
    Command { id: :shoot(:dark), label: "Take a dark", keys: "d" },
    Command { id: :view(next_view), label: "Next view", keys: "v" },
    Command { id: :pace(slower), label: "Slower", keys: "[" },
    Command { id: :pace(faster), label: "Faster", keys: "]" },
    Command { id: :mend_all, label: "Mend all", keys: "m" },
  ]

  buttons + Tool.all.map(tool => Command {
    id: Order.pick(tool),
    label: tool.label,
    keys: "{Int(tool) + 1}",
  })
}

pub view Help(on.close) {
  <dialog.Dialog class="help" aria-label="How it works" on.close={on.close()}>
    <h2 tabindex="-1" autofocus>"How it works"</h2>
    <p>
      "This is an imaginary cousin of the CCD in an astronomer's camera. Light frees charge, and each bucket holds up to {capacity} units of it. "
      "Unlike a real electron, each unit here remembers its color and where it began."
    </p>
    <ul>
      <li>"Every unit that's collected is read out, drained or still on the sensor."</li>
      <li>"A bucket spills only when it's full."</li>
      <li>
        "With the shutter closed and no defects, the picture is exactly what the buckets held, at any pace."
      </li>
    </ul>
    <h3>"Timed shots and dark frames"</h3>
    <p>
      "Take a shot flushes the sensor, opens the shutter for the length that you choose, and reads out. "
      "Take a dark does the same with the shutter closed, so it catches only the heat from hot pixels. "
      "Until that readout ends, the shutter, Read out and the length are locked. Flush cancels it."
    </p>
    <p>
      "Raw is the picture as it was read, Dark is the last dark, and Corrected is Raw less that dark. "
      "That cures a hot pixel's streak if both had the same length, pace, defects and overflow drains. "
      "It can't cure a pixel that was full, since its true light is lost."
    </p>
    <h3>"Cosmic rays"</h3>
    <p>
      "A cosmic ray frees charge without any light, so a closed shutter doesn't stop it. "
      "Its short, sharp streak looks like a meteor, but it's no defect, and is gone from the next picture. "
      "Here it can't strike a dark, or the unread rows of a readout that has had the shutter closed and no hot pixel."
    </p>
    <shortcuts.Sheet commands={@commands}/>
    <button on.click={on.close()}>"Close"</button>
  </dialog.Dialog>
}
