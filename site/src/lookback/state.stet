// The page's state for looking back: which of the print's flights is open, if any.
import ../dry_ink
import ../memory/spot { Point }
import ../picking
import ./open_flight { OpenFlight }

pub var opened: OpenFlight? = none
pub live is_open = @opened is not none

live id = @opened?.id
live position = @id.map(id => dry_ink.layers.find_where(layer => layer.id == id)) else none

pub live earlier = neighbour(-1)
pub live later = neighbour(1)

fn neighbour(step: Int) -> Text? { dry_ink.layers.get((try @position) + step)?.id }

// If another flight is open, its chosen player stays chosen.
pub fn open(id: Str) {
  var next = OpenFlight(id, dry_ink.flight(id) else return)
  next.choose(@opened?.chosen)
  @opened = next
}

// A long print takes a while to fill in, and only the flights that are `painted` can be clicked.
pub fn open_ink_at(point: Point, painted: Size) {
  (on_top, turn) = picking.ink_at(dry_ink.layers[..painted], point) else return
  open(on_top)
  choose(@opened?.flight?.order.get(turn))
}

pub fn choose(id: Int?) {
  if edit @opened is some(opened) { opened.choose(id) }
}

pub fn slide_to(placed: Size) {
  if edit @opened is some(opened) { opened.slide_to(placed) }
}

pub fn replay() {
  if edit @opened is some(opened) { opened.replay() }
}

pub fn pause_or_resume() {
  if edit @opened is some(opened) { opened.pause_or_resume() }
}

task run_replay {
  run while @opened?.is_replaying == true

  var last_frame = await Window.next_frame()
  loop {
    now = await Window.next_frame()
    if edit @opened is some(opened) { opened.advance((now - last_frame) / 1000.0) }
    last_frame = now
  }
}

pub fn close() { @opened = none }

task close_once_erased {
  run while @is_open and @position is none

  close()
}
