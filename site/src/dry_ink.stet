// The print's finished flights. The browser keeps them, and every tab adds to the same print.
import json
import storage
import uuid
import ./island/flight { FlightNumber }
import ./island/impression { Impression }
import ./layers { Layer }

const store_name = "print"
const latest_key = "latest-flight"

live kept = storage.records<Impression>(store_name)

// These are oldest first.
pub live layers = layers.in_order(@kept.all).map(id => Layer { id, flight: @kept.all[id] })

// These tell whether the layers have changed, and are much cheaper to compare.
pub live ids = @layers.map(layer => layer.id)

// The ids of those that are saved but damaged, which aren't among the above.
pub live unreadable = @kept.unreadable
pub live has_anything_saved = not @layers.is_empty() or not @unreadable.is_empty()

// What the next flight would be numbered, going by as much of the print as this tab has.
pub live next_number = layers.next_number(@kept.all)

// Waits until it's known what's on top, and gives the number for a flight that's added at once.
pub fn settled_number() -> FlightNumber {
  await until not @kept.is_loading
  loop {
    id = latest_id() else return @next_number
    if @kept.all.has(id) { return @next_number }

    // This tab hasn't heard of the latest flight, so it reads that one. Another tab may finish a
    // later one while it waits, and then it has to go round again.
    unheard = await read_saved(id)
    if latest_id() == id { return max(@next_number, (unheard?.number else 0) + 1) }
  }
}

// A tab that was frozen takes a while to hear of other tabs' flights, but can read this at once.
fn latest_id() -> Text? { Storage.get(:local, latest_key) }

// `storage.records` keeps each record in a file of its own, under the name of its store.
fn read_saved(id: Str) -> Impression? {
  :found(file) = await Storage.get_file("{store_name}/{id}") else return none
  json.try_decode<Impression>(try await Files.read_text(file))
}

pub fn flight(id: Str) -> Impression? { @kept.all.get(id) }

// An id begins with the time, so that flights of one number are still in the order they finished.
pub fn add(take flight: Impression) {
  id = "{uuid.v7(Clock.now(), Random.bytes(16))}"
  @kept.set(id, flight)
  _ = Storage.set(:local, latest_key, id)
}

pub fn erase() {
  for id in @ids + @unreadable { @kept.remove(id) }
  _ = Storage.set(:local, latest_key, none)
}
