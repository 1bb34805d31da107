// The text in an event's name, a person's name or a request's reason.

// A name or a reason as it's saved. One from an earlier version may hold control characters.
pub type Name = Text
  where 1 <= it.char_count() <= 200 and not it.is_blank(),
    "must have 1 to 200 characters, and not be blank"

// One that a caller sends.
pub type NewName = Name where not it.has_controls(), "must not hold control characters"
