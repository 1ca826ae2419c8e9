// The page: it steps the world 60 times a second, and draws it on each frame.
import browser
import gpu
import ./draw/scene
import ./world { World, steps_per_second }

var screen: HTMLCanvasElement? = none
var has_gpu: Bool? = none

// A browser may take its GPU away, as after a long sleep, and then have none for a while.
task find_gpu {
  loop {
    @has_gpu = await gpu.start()
    if @has_gpu == true {
      await gpu.lost()
      @has_gpu = none
    }

    await sleep(2s)
  }
}

// Nothing of the world is kept on the GPU, so it carries on if that's lost.
task play {
  var world = World()
  var last_frame = await Window.next_frame(), steps_due = 0.25
  loop {
    now = await Window.next_frame()

    // Steps are all the same length. A hidden tab gets no frames, so the gap is limited.
    steps_due = min(steps_due + (now - last_frame) * steps_per_second / 1000.0, 6.25)
    last_frame = now
    while steps_due >= 1 {
      world.step()
      steps_due -= 1
    }

    if @has_gpu == true and @screen is some(canvas) { scene.draw(world, canvas) }
  }
}

view Page() {
  <main class="dark">
    <canvas aria-hidden="true" on.mount={@screen = element}></canvas>
    <header>
      <h1>"Buckets of Starlight"</h1>
    </header>
    if @has_gpu == false {
      <p class="alert warning">"This page needs WebGPU to draw the sensor."</p>
    }
    <div class="bench">
      <div id="sensor"></div>
    </div>
  </main>
}
