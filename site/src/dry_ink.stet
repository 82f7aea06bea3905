// The print's finished flights. The browser keeps them, and every tab adds to the same print.
import json
import storage
import uuid
import ./island/impression { FlightNumber, Impression }
import ./layers

live kept = storage.records<Impression>("print")

// These are oldest first. Two tabs that finish at once may each have a flight of the same number.
pub live ids = layers.in_order(@kept.all)
pub live flights = @ids.map(id => @kept.all[id])

// The ids of those that are saved but damaged, which aren't among the above.
pub live unreadable = @kept.unreadable
pub live has_anything_saved = not @ids.is_empty() or not @unreadable.is_empty()

// What the next flight would be numbered, going by as much of the print as this tab has.
pub live next_number = layers.next_number(@kept.all)

// A browser may freeze a tab that's out of sight, which then takes a while to hear of what other
// tabs saved. These count its comings and goings, and those that have been made up for.
var absences = 0
var absences_made_up = 0

task count_absences {
  loop {
    await Window.wait_for(["visibilitychange"])
    @absences += 1
  }
}

// Waits until the whole print is known, and gives the number for a flight that's added at once.
pub fn settled_number() -> FlightNumber {
  await until not @kept.is_loading
  var unheard = Map<Text, Impression>()
  if @kept.is_unavailable { unheard = await read_unheard() }
  while @absences_made_up < @absences {
    so_far = @absences
    unheard = await read_unheard()
    @absences_made_up = so_far
  }

  max(@next_number, layers.next_number(unheard))
}

// The readable flights that the browser has and this tab hasn't.
fn read_unheard() -> Map<Text, Impression> {
  var unheard = Map<Text, Impression>()
  for (path, file) in await Storage.files("print/") else [] {
    id = path.strip_prefix("print/") else panic("only the print's files were asked for")
    if @kept.all.has(id) { continue }
    text = await Files.read_text(file) else continue
    unheard[id] = json.try_decode<Impression>(text) else continue
  }

  unheard
}

pub fn flight(id: Str) -> Impression? { @kept.all.get(id) }

// An id begins with the time, so that flights of one number are still in the order they finished.
pub fn add(take flight: Impression) {
  @kept.set("{uuid.v7(Clock.now(), Random.bytes(16))}", flight)
}

pub fn erase() {
  for id in @ids + @unreadable { @kept.remove(id) }
}
