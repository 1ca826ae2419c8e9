// The page. One canvas lies behind all of it, and draws the sensor where the layout leaves room.
import browser
import widgets/shortcuts
import widgets/tooltips
import ./bench { Bench }
import ./controls { Controls, DrainSwitch, Ledger, TourButtons }
import ./help { Help }
import ./session

view Page() {
  var listener = shortcuts.Listener()
  var shows_help = false

  <main
    class="dark"
    on.keydown={
      if @listener.press(event, help.commands) is some(order) and not event.repeat {
        session.send(order)
      }
    }
    on.click={report_if_on_control(event)}
    on.pointerup={report_if_on_control(event)}
  >
    <canvas aria-hidden="true" on.mount={session.draw_on(element)}></canvas>
    <header>
      <h1>"Buckets of Starlight"</h1>
      <TourButtons/>
    </header>
    <Bench/>
    <Controls/>
    <footer>
      <Ledger/>
      <div class="row">
        <DrainSwitch/>
        <button class="small ghost" on.click={@shows_help = true}>"How it works"</button>
      </div>
    </footer>
    if @shows_help { <Help on.close={@shows_help = false}/> }
    <tooltips.Tooltips/>
  </main>
}

// This hears clicks and releases, since a disabled control gets no click, and a key no release.
fn report_if_on_control(event: PointerEvent) {
  target = browser.event_of(event.handle)?.target?.as<Element>() else return
  if target.closest("button, label") is not none { session.report(:use_control) }
}
