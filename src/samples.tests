// Short ways for tests to write their inputs.
import ./itineraries { Flight, Journey }

// Reads flights such as "AA1 JFK-ORD 120, BA2 ORD-LHR 480". An id begins with its carrier's code.
pub fn flights(text: Str) -> List<Flight> {
  text.split(',').filter(words => not words.is_blank()).map(words => {
    [id, route, minutes] = words.words().list() else panic("a flight has three words")
    (from, some(to)) = route.cut('-') else panic("a route has a dash")
    Flight { id, carrier: id[..2], from, to, minutes: minutes.to_int() else panic("it's a number") }
  })
}

pub fn journey(id: Str, text: Str) -> Journey { Journey { id, flights: flights(text) } }

pub fn ids(flights: [Flight]) -> Text { flights.map(flight => flight.id).join(" ") }
