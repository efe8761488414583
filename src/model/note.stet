// A farmer's note about prices and the cash box.
pub type NoteText = Text where it.char_count() <= 1_000, "Keep the note to 1,000 characters."

pub data Note { text: NoteText }
