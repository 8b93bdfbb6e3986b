// The app's own name for a flight, a journey, a purchase or an extra.
pub type Id = Text where not it.is_empty(), "can't be empty"

// An airline or an airport, such as B6 or JFK. Codes are compared by their spelling, so "jfk" is
// refused. It would match no rule, and an extra would be refunded by mistake.
pub type Code = Text where is_code(it), "must be capital letters and digits"

fn is_code(text: Str) -> Bool {
  not text.is_empty() and text.bytes.all(byte => byte is 'A'..='Z' | '0'..='9')
}
