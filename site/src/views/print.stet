// The print on its sheet of paper, beside the island.
import browser
import ../paint/ink
import ../paint/pen { Pen }
import ../session

pub view PrintCard() {
  <section class="print">
    <header>
      <h2>"The print"</h2>
      <small class="flights">{session.print_title}</small>
    </header>
    <Sheet id="print" width={704.0}/>
    <p class="muted">
      "Colour fills the gaps between where people stood and where they went back."
    </p>
  </section>
}

// `width` is in the canvas's own pixels, which CSS then fits to the page.
view Sheet(width: F64, ...canvas) {
  fn keep_painted(canvas: HTMLCanvasElement) {
    loop {
      painted = session.edition
      ink.draw_sheet(Pen.on(canvas, ink.sheet_camera(width), 1.0) else return, session.island)
      await until session.edition != painted
    }
  }

  <canvas role="img" aria-label="The print" on.mount={await keep_painted(element)} ...></canvas>
}
