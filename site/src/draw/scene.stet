// Draws one frame of the world, from back to front.
import browser
import graphics { Frame }
import shading { black }
import ../places { center_of }
import ../world { World }
import ./backdrop
import ./chip
import ./liquid { Pool }
import ./stage { Stage }

pub fn draw(world: World, canvas: HTMLCanvasElement) {
  graphics.resize_to_display(canvas)
  stage = Stage.measure(canvas.width) else return
  Frame.new(canvas).render_to_screen(black, (edit pass) => {
    pass.camera = stage.camera
    backdrop.draw(edit pass, stage, world.lights(), world.time())
    chip.draw(edit pass, stage, world.aperture)
    liquid.draw(edit pass, stage, pools_in_grid(world), world.time())
  })
}

fn pools_in_grid(world: World) -> List<Pool> {
  var pools = List<Pool>()
  for cell, packet in world.sensor.buckets.packets {
    if not packet.is_empty() { pools.push(liquid.pool_of(packet, center_of(cell))) }
  }

  pools
}
