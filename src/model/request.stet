// A farmer's request for a break.
pub type Need = watch | sell
pub type Round = first | second

pub data Request {
  farmer_id: Text,
  need: Need,
  round: Round,
  volunteer_id: Text? = none,
  crossed_out: List<Text> = [],  // the volunteers who were on it before
}

pub fn Request.is_covered(self) -> Bool { @volunteer_id is not none }

pub fn Request.holds_up_seconds(self) -> Bool { @round is :first and not @is_covered() }

pub fn Request.reopen(edit self) {
  volunteer_id = @volunteer_id.take() else return
  if not @crossed_out.has(volunteer_id) { @crossed_out.push(volunteer_id) }
}

pub data Volunteer { id: Text, handles_money: Bool }
