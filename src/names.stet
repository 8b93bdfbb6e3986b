// The app's own name for a flight, a journey, a purchase or an extra.
pub type Id = Text where not it.is_empty(), "can't be empty"
