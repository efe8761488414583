// The buttons that put a name against a request, or take it off.
import calls
import icons { Icon }
import widgets/dialog
import widgets/toasts
import ../../src/covering
import ../../src/sheets { Line }

// `label` tells this line from the others, for a screen reader.
pub view CoverButton(line: Line, label: Text, my_id: Text) {
  live decision = calls.deciding_on(line.terms)

  if line.candidates.any(named => named.id == my_id) {
    <button
      class="small primary"
      aria-label="I'll cover {label}"
      on.click={
        await Server.covering.cover(@decision.seen, my_id)
        toasts.show("You're covering {label}.", kind: :success)
      }
    >
      <Icon name={icons.pen_line}/>"I'll cover"
    </button>
  }
}

pub action withdraw(line: Line, volunteer_id: Text, question: Text) {
  skip if running

  detail = "The request reopens, and keeps its place on the sheet."
  if await dialog.confirm(
    question,
    detail: detail,
    accept: "Cross the name out",
    decline: "Keep it",
  ) {
    await Server.covering.withdraw(line.terms.sheet_id, line.terms.spot, volunteer_id)
  }
}
