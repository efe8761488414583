// A volunteer's own day.
import icons { Icon }
import ../../share/wording { span_text }
import ../../src/sheets { Line, SheetView, SlotView, VolunteerView }
import ./clipboard { all_lines }
import ./line_actions
import ./note_views { FarmersNote }
import ./request_line { NeedTag }
import ./shift_dialog { ShiftDialog, shift_text }

pub view VolunteerPanel(sheet: SheetView, volunteer: VolunteerView) {
  <ShiftCard sheet={sheet} volunteer={volunteer}/>
  if volunteer.shift is not none { <StallsCard sheet={sheet} my_id={volunteer.id}/> }
}

view ShiftCard(sheet: SheetView, volunteer: VolunteerView) {
  var is_editing = false

  <section class="card stack">
    <div class="row">
      <h2>"Your shift"</h2>
      if volunteer.shift is not none and not sheet.day.is_over {
        <button class="small end" aria-label="Change your shift" on.click={@is_editing = true}>
          "Change"
        </button>
      }
    </div>
    if volunteer.shift is some(shift) {
      <p class="row">
        <strong>{shift_text(sheet, shift)}</strong>
        <span class="badge" class.success={volunteer.handles_money}>
          if volunteer.handles_money { "Handles money" } else { "Watches only" }
        </span>
      </p>
    } else if sheet.day.is_over {
      <p class="muted">"You weren't on duty."</p>
    } else {
      <p class="muted">"Say when you can help, and more breaks open up for the farmers."</p>
      <button class="primary" on.click={@is_editing = true}>
        <Icon name={icons.hand}/>"Go on duty"
      </button>
    }
  </section>
  if @is_editing {
    <ShiftDialog sheet={sheet} volunteer={volunteer} on.close={@is_editing = false}/>
  }
}

view StallsCard(sheet: SheetView, my_id: Text) {
  live on_offer = all_lines(sheet).count(line => line.candidates.any(named => named.id == my_id))

  <section class="card stack">
    <h2>"Your stalls"</h2>
    for slot in sheet.slots {
      if slot.lines.first_where(line => line.volunteer?.id == my_id) is some(line) {
        <CoveredStall slot={slot} line={line} my_id={my_id}/>
      }
    }
    <p class="muted">
      if sheet.day.is_over {
        "Thank you for helping."
      } else if @on_offer == 0 {
        "There's nothing on the sheet for you to take just now."
      } else {
        "The sheet has {@on_offer.with_noun("request", "requests")} that you could take."
      }
    </p>
  </section>
}

view CoveredStall(slot: SlotView, line: Line, my_id: Text) {
  <div class="ticket">
    <div class="row">
      <h3>{span_text(slot.from, slot.until)}</h3>
      if slot.phase is :under_way { <span class="badge primary">"Now"</span> }
      if slot.phase is :ended { <span class="badge">"Done"</span> }
    </div>
    <p><strong>{line.stall}</strong> ", for {line.farmer}"</p>
    if slot.phase is not :ended {
      <NeedTag need={line.terms.need}/>
      <FarmersNote sheet_id={line.terms.sheet_id} farmer_id={line.terms.spot.farmer_id}/>
      <div>
        <button
          class="small"
          aria-label="Withdraw from {line.stall}"
          on.click={line_actions.withdraw(line, my_id, "Withdraw from {line.stall}?")}
        >
          "Withdraw"
        </button>
      </div>
    }
  </div>
}
