// Draws one frame of the world, from back to front.
import browser
import graphics { Frame, RenderPass }
import shading { black, mix, rgb, vec2 }
import ../places { center_of }
import ../rules/grid { Cell, columns, rows }
import ../world { World }
import ./backdrop
import ./chip
import ./counter
import ./flaws
import ./highlight
import ./liquid { Pool }
import ./loupe
import ./print
import ./rain
import ./stage { Stage }
import ./threads { Thread }

pub fn draw(world: World, canvas: HTMLCanvasElement) {
  graphics.resize_to_display(canvas)
  stage = Stage.measure(canvas.width) else return
  var frame = Frame.new(canvas)
  close_up = world.hand.loupe_at().map(at => {
    loupe.magnify(
      edit frame,
      stage,
      at,
      (edit pass, zoomed) => draw_sensor(edit pass, zoomed, world),
    )
  })

  frame.render_to_screen(black, (edit pass) => {
    draw_sensor(edit pass, stage, world)
    draw_picture(edit pass, stage, world)
    if close_up is some(seen) { loupe.draw(edit pass, stage, seen) }
  })
}

fn draw_sensor(edit pass: RenderPass, stage: Stage, world: World) {
  (time, cup) = (world.time(), cup_of(world))
  pass.camera = stage.camera
  backdrop.draw(edit pass, stage, world.lights(), time)
  chip.draw(edit pass, stage, world.aperture)
  counter.draw(edit pass, stage, cup.fill)
  liquid.draw(edit pass, stage, pools_in_grid(world) + pools_in_register(world) + [cup], time)
  flaws.draw(edit pass, stage, world.sensor.defects, time)
  rain.draw(edit pass, stage, world.falling)
  backdrop.draw_lights(edit pass, stage, world.hand.lamplight(time), time)
}

fn draw_picture(edit pass: RenderPass, stage: Stage, world: World) {
  shown = world.shown()
  dark = world.camera.subtracted()
  print.draw(edit pass, stage, shown, dark)
  threads.draw(edit pass, stage, counter_thread(world, stage), world.time())
  if world.touched_pixel is some(pixel) {
    highlight.draw(edit pass, stage, shown, dark, pixel, world.time())
  }
}

fn pools_in_grid(world: World) -> List<Pool> {
  lag = vec2(0, world.march.glide(world.sensor).down)
  var pools = List<Pool>()
  for cell, packet in world.sensor.buckets.packets {
    // The top row is new after a shift, so it has nowhere to glide from.
    at = center_of(cell) - lag
    if not packet.is_empty() {
      pools.push(liquid.pool_of(packet, vec2(at.x, max(at.y, 0.5))))
    }
  }

  pools
}

fn pools_in_register(world: World) -> List<Pool> {
  glide = world.march.glide(world.sensor)
  y = mix(counter.register_y, rows - 0.5, glide.down)
  register = world.sensor.readout.register
  List.filled_by(register.size, k => {
    liquid.pool_of(register[k], vec2(F32(columns - k) - 0.5 - glide.across, y))
  })
}

fn cup_of(world: World) -> Pool {
  count = (world.march.pace.ticks_per_second * 0.15).to_int_clamped(1, 1000)
  counter.cup(world.sensor.readout, if world.sensor.is_reading { count } else { 0 })
}

// While it's counting, the counter is joined to the pixel that it last made, if that's in view.
fn counter_thread(world: World, stage: Stage) -> List<Thread> {
  latest = Cell.of(world.sensor.readout.picture.size - 1) else return []
  if not world.camera.is_building(world.sensor) { return [] }

  to = stage.in_picture(center_of(latest))
  from = counter.dial_at + (to - counter.dial_at).normalize_or_zero() * counter.dial_radius
  [Thread { from, to, sag: 1.5, color: rgb(1, 0.6, 0.2) }]
}
