// A farmer's request for a break.
pub type Need = watch | sell
pub type Round = first | second

pub data Request {
  farmer_id: Text,
  need: Need,
  round: Round,
  volunteer_id: Text? = none,
  crossed_out: List<Text> = [],  // the volunteers who were on it before
}

pub fn Request.is_covered(self) -> Bool { @volunteer_id is not none }

pub fn Request.holds_up_seconds(self) -> Bool { @round is :first and not @is_covered() }

// Nothing has changed but that its volunteer, if it had one, is now crossed out.
pub spec fn Request.is_reopened(self, was: Request) -> Bool {
  self == Request { ..was, volunteer_id: none, crossed_out: @crossed_out } and every id: Text {
    @crossed_out.has(id) == (was.crossed_out.has(id) or was.volunteer_id == id)
  }
}

// It's a watching break, and nothing has changed but its volunteer, whose name is crossed out.
pub spec fn Request.is_handed_over(self, was: Request) -> Bool {
  @need is :watch
    and was.volunteer_id is not none
    and @volunteer_id is not none
    and @volunteer_id != was.volunteer_id
    and Request { ..self, volunteer_id: none }.is_reopened(was)
}

pub fn Request.reopen(edit self) {
  volunteer_id = @volunteer_id.take() else return
  if not @crossed_out.has(volunteer_id) { @crossed_out.push(volunteer_id) }
}

pub data Volunteer { id: Text, handles_money: Bool }
