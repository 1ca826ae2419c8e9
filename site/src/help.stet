// The keyboard's shortcuts, and the dialog that lists them and explains the sensor.
import widgets/dialog
import widgets/shortcuts { Command }
import ./hand { Tool }
import ./march { Pace }
import ./rules/charge { capacity }
import ./session
import ./world { Order }

pub live commands = commands_for(session.status.is_shutter_open, session.status.pace)

pub fn commands_for(is_shutter_open: Bool, pace: Pace) -> List<Command<Order>> {
  slower = Pace.all[max(Int(pace) - 1, 0)]
  faster = Pace.all[min(Int(pace) + 1, Pace.all.size - 1)]
  camera: List<Command<Order>> = [
    Command { id: :shutter(not is_shutter_open), label: "Work the shutter", keys: "s" },
    Command { id: :read_out, label: "Read out", keys: "r" },
    Command { id: :flush, label: "Flush", keys: "f" },
    Command { id: :pace(slower), label: "Slower", keys: "[" },
    Command { id: :pace(faster), label: "Faster", keys: "]" },
    Command { id: :mend_all, label: "Mend all", keys: "m" },
  ]

  camera + Tool.all.map(tool => Command {
    id: Order.pick(tool),
    label: tool.label,
    keys: "{Int(tool) + 1}",
  })
}

pub view Help(on.close) {
  <dialog.Dialog class="help" aria-label="How it works" on.close={on.close()}>
    <h2 tabindex="-1" autofocus>"How it works"</h2>
    <p>
      "This is an imaginary cousin of the CCD in an astronomer's camera. Light frees charge, and each bucket holds up to {capacity} units of it. "
      "Unlike a real electron, each unit here remembers its color and where it began."
    </p>
    <ul>
      <li>"Every unit that's collected is read out, drained or still on the sensor."</li>
      <li>"A bucket spills only when it's full."</li>
      <li>
        "With the shutter closed and no defects, the picture is exactly what the buckets held, at any pace."
      </li>
    </ul>
    <shortcuts.Sheet commands={@commands}/>
    <button on.click={on.close()}>"Close"</button>
  </dialog.Dialog>
}
