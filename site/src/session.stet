// The page's state, and the clock that drives it.
import router
import ./dry_ink
import ./island/airfield { tick }
import ./island/cast { Crowd }
import ./island/impression { Impression }
import ./island/island { Island }
import ./lookback/state as lookback
import ./memory/recall { Mind, Percent }
import ./picking
import ./words/titles

// A hidden tab gets no frames, and the island waits for it instead of leaping ahead.
const longest_frame_ms = 250.0

pub var island = Island(seed(), 22, Mind { sharpness: 70, wishing: 30 })
pub var is_paused = Window.matches_media("(prefers-reduced-motion: reduce)")
pub var speed = 1

// The id of the player whose chain of memories is showing.
pub var chosen: Size? = none
pub live choosable = picking.choosable_players(@island)

pub live print_title = titles.of_print(dry_ink.layers.size, @island)

// An address such as /?match=7 plays the same match every time.
fn seed() -> Int { router.query("match")?.to_int() else Random.below(1_000_000) }

pub fn invite(crowd: Int) { @island.invite(Crowd.of(crowd) else return) }

pub fn set_sharpness(percent: Int) {
  @island.change_mind(Mind { ..@island.mind, sharpness: Percent.of(percent) else return })
}

pub fn set_wishing(percent: Int) {
  @island.change_mind(Mind { ..@island.mind, wishing: Percent.of(percent) else return })
}

pub fn sound_siren() {
  if @island.phase != :playing { return }
  @island.sound_siren()
  @is_paused = false
}

pub fn choose(id: Int?) {
  @chosen = if id is some(player) and 0 <= player < @choosable { player } else { none }
}

task forget_player_who_has_left {
  restart on @choosable

  choose(@chosen)
}

task take_number_from_the_print {
  restart on dry_ink.next_number

  @island.renumber(dry_ink.next_number)
}

pub fn toggle_pause() { @is_paused = not @is_paused }

pub fn set_speed(times: Int) { @speed = times }

task keep_time {
  run while not @is_paused and not lookback.is_open

  var last_frame = await Window.next_frame(), owed = 0.0
  loop {
    now = await Window.next_frame()
    owed += min(now - last_frame, longest_frame_ms) / 1000.0 * F64(@speed)
    last_frame = now

    // Going to the nearest tick keeps the motion even when a frame is about one tick long.
    while owed > tick / 2.0 {
      if @island.is_about_to_resume() { await resume_play() } else { @island.advance() }
      owed -= tick
    }
  }
}

// A flight's ink dries as play resumes, and both wait until it's known what it goes on top of.
fn resume_play() {
  number = await dry_ink.settled_number()
  @island.renumber(number)
  @island.advance()
  dry_ink.add(Impression(@island.flight else panic("a plane has been")))
}
