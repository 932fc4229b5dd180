// The names and amounts that people type. A form shows the message that follows each `where`.

pub type Name = Text
  where not it.is_blank() and it.char_count() <= 40, "Enter a name of up to 40 characters."

// The limit is twice what the largest road tanker holds.
pub type Liters = Int where 1 <= it <= 100_000, "Enter whole liters, from 1 to 100,000."

pub fn liters_text(liters: Int) -> Text { "{liters.with_commas()} L" }
