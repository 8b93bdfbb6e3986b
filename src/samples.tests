// Short ways for tests to write their inputs.
import ./itineraries { Flight, Journey }

// Reads flights such as "AA1 JFK-ORD 120, BA2 ORD-LHR 480". An id begins with its carrier's code.
pub fn flights(text: Str) -> List<Flight> {
  text.split(',').filter(words => not words.is_blank()).map(words => {
    [id, route, minutes] = words.words().list() else panic("a flight has three words")
    (from, some(to)) = route.cut('-') else panic("a route has a dash")
    Flight { id, carrier: id[..2], from, to, minutes: minutes.to_int() else panic("it's a number") }
  })
}

pub fn journey(id: Str, text: Str) -> Journey { Journey { id, flights: flights(text) } }

pub fn ids(flights: [Flight]) -> Text { flights.map(flight => flight.id).join(" ") }

// The usual ways from JFK to FCO. Those with more than one journey are for `bookings.itinerary`.
pub const route_d = "AA1 JFK-FCO 510"                         // Direct.
pub const route_a = "AA2 JFK-LHR 420, AA3 LHR-FCO 140"        // Through London, on AA.
pub const route_b = "AA2 JFK-LHR 420, BA4 LHR-FCO 140"        // The same, but on from there on BA.
pub const route_i = "AA2 JFK-LHR 420, IB5 LHR-FCO 140"        // Or on IB.
pub const route_m = "AA4 JFK-MAD 450, IB5 MAD-FCO 150"        // Through Madrid.
pub const route_n = "AA2 JFK-LHR 420; day2: AA3 LHR-FCO 140"  // With a night in London.
pub const to_london = "AA2 JFK-LHR 420"                       // This one stops short.
