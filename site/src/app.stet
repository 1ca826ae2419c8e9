// The page. One canvas lies behind all of it, and draws the sensor where the layout leaves room.
import browser
import widgets/shortcuts
import widgets/tooltips
import ./bench { Bench }
import ./controls { Controls, DrainSwitch, Ledger, TourButtons }
import ./help { Help }
import ./session

view Page() {
  var listener = shortcuts.Listener()
  var shows_help = false

  <main
    class="dark"
    on.keydown={
      if @listener.press(event, help.commands) is some(order) and not event.repeat {
        session.send(order)
      }
    }
  >
    <canvas aria-hidden="true" on.mount={session.draw_on(element)}></canvas>
    <header>
      <h1>"Buckets of Starlight"</h1>
      <TourButtons/>
    </header>
    if session.has_gpu == false {
      <p class="alert warning">"This page needs WebGPU to draw the sensor."</p>
    }
    <Bench/>
    <Controls/>
    <footer>
      <Ledger/>
      <div class="row">
        <DrainSwitch/>
        <button class="small ghost" on.click={@shows_help = true}>"How it works"</button>
      </div>
    </footer>
    if @shows_help { <Help on.close={@shows_help = false}/> }
    <tooltips.Tooltips/>
  </main>
}
