// Why something can't be written on a sheet. A manager may be writing for someone else, so the
// messages don't say "you".
pub table Refusal | message: Str {
  no_such_slot    | "That slot isn't on this sheet."
  slot_begun      | "That slot has begun."
  slot_ended      | "That slot has already ended."
  slot_full       | "That slot has no break left. One volunteer always stays at the tent."
  already_in_slot | "That stall already has a break in that slot."
  request_gone    | "That request has been moved or canceled."
  already_covered | "Someone is already covering that break."
  off_duty        | "Only a volunteer who is on duty then can cover it."
  busy            | "Nobody can be at two stalls at once."
  not_cleared     | "That break needs someone who is cleared to handle money."
  on_standby      | "That break is on standby until another volunteer comes on duty."
  has_two_breaks  | "A stall gets two breaks at most."
  seconds_closed  | "Second breaks open once every farmer who asked has a first one covered."
  empty_shift     | "A shift has to end after it starts, within the market's hours."
  not_covering    | "That name has already come off the break."
  just_signed_up  | "Someone has just signed up for this break."
  already_begun   | "That break has already begun."
  sheet_closed    | "That sheet has closed."
}

// Gives the message for a change to a break that this volunteer is covering.
pub fn Refusal.naming(self, name: Str) -> Text {
  match self {
    :slot_begun => "That slot has begun, so {name} can't be kept."
    :off_duty => "{name} isn't on duty then."
    :busy => "{name} is at another stall then."
    :not_cleared => "{name} isn't cleared to handle money."
    :just_signed_up => "{name} has just signed up for this break."
    else => @message
  }
}
