// The page's state, and the clock that drives it.
import router
import ./island/airfield { tick }
import ./island/island { Island }
import ./memory/recall { Mind }

// A hidden tab gets no frames, and the island waits for it instead of leaping ahead.
const longest_frame_ms = 250.0

pub var island = Island(seed(), 22, Mind { sharpness: 70, wishing: 30 })

// An address such as /?match=7 plays the same match every time.
fn seed() -> Int { router.query("match")?.to_int() else Random.below(1_000_000) }

task keep_time {
  var last_frame = await Window.next_frame(), owed = 0.0
  loop {
    now = await Window.next_frame()
    owed += min(now - last_frame, longest_frame_ms) / 1000.0
    last_frame = now

    // Going to the nearest tick keeps the motion even when a frame is about one tick long.
    while owed > tick / 2.0 {
      @island.advance()
      owed -= tick
    }
  }
}
