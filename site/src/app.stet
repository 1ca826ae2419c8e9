// The page. One canvas lies behind all of it, and draws the sensor where the layout leaves room.
import browser
import ./bench { Bench }
import ./controls { Controls, DrainSwitch, Ledger, TourButtons }
import ./session

view Page() {
  <main class="dark">
    <canvas aria-hidden="true" on.mount={session.draw_on(element)}></canvas>
    <header>
      <h1>"Buckets of Starlight"</h1>
      <TourButtons/>
    </header>
    if session.has_gpu == false {
      <p class="alert warning">"This page needs WebGPU to draw the sensor."</p>
    }
    <Bench/>
    <Controls/>
    <footer><Ledger/><DrainSwitch/></footer>
  </main>
}
