// What can be done to a request from its line: putting a name against it, taking one off, and
// canceling it.
import calls { Seen }
import icons { Icon }
import widgets/dialog
import widgets/menus { Menu, MenuItem }
import widgets/toasts
import ../../src/breaks
import ../../src/covering
import ../../src/sheets { Line, Terms }

// `line_label` tells this line from the others, for a screen reader.
pub view CoverButton(line: Line, line_label: Text, my_id: Text) {
  live decision = calls.deciding_on(line.terms)

  if line.candidates.any(named => named.id == my_id) {
    <button
      class="small primary"
      aria-label="I'll cover {line_label}"
      on.click={
        await Server.covering.cover(@decision.seen, my_id)
        toasts.show("You're covering {line_label}.", kind: :success)
      }
    >
      <Icon name={icons.pen_line}/>"I'll cover"
    </button>
  }
}

pub view ManagerMenu(line: Line, line_label: Text, on.change) {
  live decision = calls.deciding_on(line.terms)

  <Menu class="ghost icon small" aria-label="Manage {line_label}">
    view label() { <Icon name={icons.ellipsis}/> }
    for candidate in line.candidates {
      <MenuItem on.click={await Server.covering.cover(@decision.seen, candidate.id)}>
        "Send {candidate.name}"
      </MenuItem>
    }
    if line.status is :open and line.candidates.is_empty() {
      <MenuItem disabled>"Nobody who handles money is free"</MenuItem>
    }
    if line.volunteer is some(volunteer) {
      <MenuItem on.click={withdraw(line, volunteer.id, "Take {volunteer.name} off {line.stall}?")}>
        "Take {volunteer.name} off"
      </MenuItem>
    }
    if line.may_change {
      <MenuItem on.click={on.change()}>"Change the request"</MenuItem>
      <MenuItem on.click={cancel_break(line.stall, @decision.seen)}>"Cancel the request"</MenuItem>
    }
  </Menu>
}

pub action withdraw(line: Line, volunteer_id: Text, question: Text) {
  skip if running

  detail = "The request reopens, and keeps its place on the sheet."
  if await dialog.confirm(
    question,
    detail: detail,
    accept: "Cross the name out",
    decline: "Keep it",
  ) {
    await Server.covering.withdraw(line.terms.sheet_id, line.terms.spot, volunteer_id)
  }
}

pub action cancel_break(stall: Text, seen: Seen<Terms>) {
  skip if running

  is_sure = await dialog.confirm(
    "Cancel this break for {stall}?",
    detail: "Its place in the slot goes to whoever asks next.",
    accept: "Cancel the break",
    decline: "Keep it",
    is_destructive: true,
  )
  if is_sure { await Server.breaks.cancel(seen) }
}
