// The print's finished flights. The browser keeps them, and every tab adds to the same print.
import page
import storage
import ./island/impression { Impression }

// By this many flights the earliest is buried in ink, so the print lets it go.
const flights_in_print = 40

live kept = storage.records<Impression>("print")

// These are oldest first. Two tabs that play at once may each have a flight of the same number.
pub live ids = @kept.all.map((id, flight) => (flight.number, id)).sorted().map(it => it.1)
pub live flights = @ids.map(id => @kept.all[id])

pub fn add(take flight: Impression) {
  if @ids.size >= flights_in_print { @kept.remove(@ids[0]) }
  @kept.set(page.uuid(), flight)
}

pub fn erase() {
  for id in copy @ids { @kept.remove(id) }
}
