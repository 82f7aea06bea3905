// The print's finished flights. The browser keeps them, and every tab adds to the same print.
import page
import storage
import ./island/impression { Impression }

live kept = storage.records<Impression>("print")

// These are oldest first. Two tabs that play at once may each have a flight of the same number.
pub live ids = @kept.all.map((id, flight) => (flight.number, id)).sorted().map(it => it.1)
pub live flights = @ids.map(id => @kept.all[id])

pub fn flight(id: Str) -> Impression? { @kept.all.get(id) }

pub fn add(take flight: Impression) { @kept.set(page.uuid(), flight) }

pub fn erase() {
  for id in copy @ids { @kept.remove(id) }
}
