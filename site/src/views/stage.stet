// The island's two canvases.
import browser
import vectors { vec2 }
import ../dry_ink
import ../graphics
import ../memory/spot { Point }
import ../paint/camera { Camera }
import ../paint/canvas { Canvas, size_of }
import ../paint/pen { Pen }
import ../paint/scene
import ../paint/surface { Surface }
import ../picking
import ../session

// The discs are small and they move, so a click this many pixels away still counts.
const reach = 26.0

fn player_at(pixel: Point, camera: Camera) -> Size? {
  picking.player_near(
    session.island,
    session.chosen,
    camera.point_at(pixel),
    max(reach / camera.scale, 1.5),
  )
}

pub view Stage() {
  var size: Point = vec2(0.0, 0.0)
  var pointer: Point? = none
  live camera = Camera.over_island(@size)
  live pen = Pen { camera: @camera }

  fn wipe(canvas: HTMLCanvasElement?) -> Canvas? {
    Canvas.wiped(try canvas, @camera, window.device_pixel_ratio)
  }

  task paint_backdrop {
    restart on @camera, dry_ink.ids, graphics.resets

    await next_draw()
    blank = wipe(document.element("canvas#backdrop")) else return
    with Surface = blank { scene.draw_backdrop(@pen, dry_ink.layers) }
  }

  fn animate(canvas: HTMLCanvasElement) {
    loop {
      @size = size_of(canvas)
      if wipe(canvas) is some(blank) {
        with Surface = blank { scene.draw_action(@pen, session.island, session.chosen) }
      }

      _ = await Window.next_frame()
    }
  }

  <div class="stage">
    <canvas id="backdrop" role="img" aria-label="The runway, from above"></canvas>
    // Without a pointer, a player is chosen from the list beside the island.
    <canvas
      id="action"
      role="presentation"
      class.over-player={@pointer is some(pixel) and player_at(pixel, @camera) is not none}
      on.click={session.choose(player_at(vec2(event.x, event.y), @camera))}
      on.pointermove={@pointer = vec2(event.x, event.y)}
      on.pointerleave={@pointer = none}
      on.mount={await animate(element)}
    ></canvas>
  </div>
}
