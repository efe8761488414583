// How a shift form finds out that its volunteer has gone off duty while it was open, so that it
// doesn't put them back without saying so.
//
// The form remembers the absence that it opened with, if any, and sends that with its save. If the
// volunteer is now in some other absence, the save is refused. The form then remembers that one
// instead, so a second press goes through.
import calls { CallError }

// One spell off duty. Someone who comes back and leaves again is in a different one, which is all
// that its number says. A volunteer who is on duty has none.
pub type Absence = distinct Int

const gone_code = "gone_off_duty"

// Returns the refusal for a form that doesn't know of the volunteer's current absence.
pub fn gone_refusal(name: Str, current: Absence?, known: Absence?) -> CallError? {
  if current is none or current == known { return none }
  calls.invalid("{name} has gone off duty.").with_code(gone_code)
}

pub fn is_gone_refusal(error: CallError) -> Bool { error.code == gone_code }
