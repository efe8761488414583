// Someone at the market. A form shows the message that follows each `where`.
pub type PersonName = Text
  where not it.is_blank() and it.char_count() <= 60, "Enter a name of up to 60 characters."

pub type StallName = Text where it.char_count() <= 60, "Keep the stall's name to 60 characters."

// A newcomer has joined and is waiting for a manager. Someone who has left, or who only manages,
// is off the roster.
pub type Kind = newcomer | farmer | volunteer | off_roster

pub data Person { name: PersonName, kind: Kind, stall: StallName = "", is_cleared: Bool = false }

pub fn Person.handles_money(self) -> Bool { @kind is :volunteer and @is_cleared }
