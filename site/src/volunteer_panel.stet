// A volunteer's own day.
import icons { Icon }
import ../../share/wording { span_text, time_text }
import ../../src/sheets { Line, SheetView, SlotView, VolunteerView }
import ./line_actions { CoverButton }
import ./note_views { FarmersNote }
import ./request_line { NeedTag, need_label }
import ./sheet_facts { all_lines, shift_text }
import ./shift_dialog { ShiftDialog }

pub view VolunteerPanel(sheet: SheetView, volunteer: VolunteerView) {
  <ShiftCard sheet={sheet} volunteer={volunteer}/>
  if all_lines(sheet).any(line => line.volunteer?.id == volunteer.id) {
    <StallsCard sheet={sheet} my_id={volunteer.id}/>
  }
  if volunteer.shift is not none and not sheet.day.is_over {
    <OffersCard sheet={sheet} my_id={volunteer.id}/>
  }
}

view ShiftCard(sheet: SheetView, volunteer: VolunteerView) {
  var is_editing = false

  <section class="card stack">
    <div class="row">
      <h2>"Your shift"</h2>
      if volunteer.shift is not none and not sheet.day.is_over {
        <button class="small end" aria-label="Change your shift" on.click={@is_editing = true}>
          "Change"
        </button>
      }
    </div>
    if volunteer.shift is some(shift) {
      <p class="row">
        <strong>{shift_text(sheet, shift)}</strong>
        <span class="badge" class.success={volunteer.handles_money}>
          if volunteer.handles_money { "Handles money" } else { "Watches only" }
        </span>
      </p>
    } else if sheet.day.is_over {
      <p class="muted">"You weren't on duty."</p>
    } else {
      <p class="muted">"Say when you can help, and more breaks open up for the farmers."</p>
      <button class="primary" on.click={@is_editing = true}>
        <Icon name={icons.hand}/>"Go on duty"
      </button>
    }
  </section>
  if @is_editing {
    <ShiftDialog sheet={sheet} volunteer={volunteer} on.close={@is_editing = false}/>
  }
}

view StallsCard(sheet: SheetView, my_id: Text) {
  <section class="card stack">
    <h2>"Your stalls"</h2>
    for slot in sheet.slots {
      if slot.lines.first_where(line => line.volunteer?.id == my_id) is some(line) {
        <CoveredStall slot={slot} line={line} my_id={my_id}/>
      }
    }
  </section>
}

view OffersCard(sheet: SheetView, my_id: Text) {
  live offers = all_lines(sheet).filter(line => line.candidates.any(named => named.id == my_id))

  <section class="card stack">
    <h2>"You could take"</h2>
    if @offers.is_empty() {
      <p class="muted">"Nothing just now. New requests will show here."</p>
    } else {
      <ul class="list offers">
        for line in @offers key line.terms.spot {
          start = time_text(sheet.slots[line.terms.spot.slot].from)
          <li>
            <div>{line.stall}<small>"{start} · {need_label(line.terms.need)}"</small></div>
            <CoverButton line={line} line_label="{line.stall} from {start}" my_id={my_id}/>
          </li>
        }
      </ul>
    }
  </section>
}

view CoveredStall(slot: SlotView, line: Line, my_id: Text) {
  <div class="ticket">
    <div class="row">
      <h3>{span_text(slot.from, slot.until)}</h3>
      if slot.phase is :under_way { <span class="badge primary">"Now"</span> }
      if slot.phase is :ended { <span class="badge">"Done"</span> }
    </div>
    <p><strong>{line.stall}</strong> ", for {line.farmer}"</p>
    if slot.phase is not :ended {
      <NeedTag need={line.terms.need}/>
      <FarmersNote sheet_id={line.terms.sheet_id} farmer_id={line.terms.spot.farmer_id}/>
      <div>
        <button
          class="small"
          aria-label="Withdraw from {line.stall}"
          on.click={line_actions.withdraw(line, my_id, "Withdraw from {line.stall}?")}
        >
          "Withdraw"
        </button>
      </div>
    }
  </div>
}
