// Draws one frame of the world, from back to front.
import browser
import graphics { Frame }
import shading { black }
import ../world { World }
import ./backdrop
import ./stage { Stage }

pub fn draw(world: World, canvas: HTMLCanvasElement) {
  graphics.resize_to_display(canvas)
  stage = Stage.measure(canvas.width) else return
  Frame.new(canvas).render_to_screen(black, (edit pass) => {
    pass.camera = stage.camera
    backdrop.draw(edit pass, stage, world.lights(), world.time())
  })
}
