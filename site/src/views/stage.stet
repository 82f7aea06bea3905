// The island's two canvases.
import browser
import vectors { vec2 }
import ../memory/spot { Point }
import ../paint/camera { Camera }
import ../paint/pen { Pen, size_of }
import ../paint/scene
import ../session

pub view Stage() {
  var size: Point = vec2(0.0, 0.0)
  live camera = Camera.over_island(@size)

  fn pen_on(canvas: HTMLCanvasElement?) -> Pen? {
    Pen.on(try canvas, @camera, window.device_pixel_ratio)
  }

  task paint_backdrop {
    restart on @camera, session.printed_flights

    await next_draw()
    pen = pen_on(document.element("canvas#backdrop")) else return
    scene.draw_backdrop(pen, session.island.print)
  }

  fn animate(canvas: HTMLCanvasElement) {
    loop {
      @size = size_of(canvas)
      if pen_on(canvas) is some(pen) { scene.draw_action(pen, session.island) }
      _ = await Window.next_frame()
    }
  }

  <div class="stage">
    <canvas id="backdrop" aria-hidden="true"></canvas>
    <canvas
      id="action"
      role="img"
      aria-label="The runway, from above"
      on.mount={await animate(element)}
    ></canvas>
  </div>
}
