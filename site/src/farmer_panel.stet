// A farmer's own day.
import calls
import icons { Icon }
import ../../share/wording { span_text, time_text }
import ../../src/sheets { FarmerView, Line, SheetView, SlotView }
import ./break_dialog { Booking }
import ./line_actions
import ./note_views { NoteCard }
import ./request_line { NeedTag }
import ./sheet_facts { all_lines }

pub view FarmerPanel(sheet: SheetView, farmer: FarmerView, on.book: Booking) {
  live asked = all_lines(sheet).count(line => line.terms.spot.farmer_id == farmer.id)
  live has_room = sheet.slots.any(slot => slot.phase is not :ended and slot.free_places > 0)
    or not farmer.slots_giving_way.is_empty()

  <section class="card stack">
    <h2>"Your breaks"</h2>
    for slot in sheet.slots {
      if slot.lines.first_where(line => line.terms.spot.farmer_id == farmer.id) is some(line) {
        <OwnBreak slot={slot} line={line} on.change={on.book(Booking.changing(line))}/>
      }
    }
    if sheet.day.is_over {
      if @asked == 0 { <p class="muted">"You didn't ask for one."</p> }
    } else if farmer.why_not_ask is some(reason) {
      <p class="muted">{reason}</p>
    } else if not @has_room {
      <p class="muted">"No break is free just now. More open up as volunteers come on duty."</p>
    } else {
      <button class="primary" on.click={on.book(Booking {})}>
        <Icon name={icons.coffee}/>
        if @asked == 0 { "Ask for a break" } else { "Ask for a second break" }
      </button>
    }
  </section>
  <NoteCard sheet_id={sheet.day.id} my_id={farmer.id}/>
}

view OwnBreak(slot: SlotView, line: Line, on.change) {
  live decision = calls.deciding_on(line.terms)

  <div class="ticket" class.wanting={line.status is not :covered}>
    <h3>{span_text(slot.from, slot.until)}</h3>
    <NeedTag need={line.terms.need}/>
    <p role="status">{news(slot, line)}</p>
    if line.may_change {
      <div class="row">
        <button class="small" aria-label="Change {time_text(slot.from)}" on.click={on.change()}>
          "Change"
        </button>
        <button
          class="small ghost"
          aria-label="Cancel {time_text(slot.from)}"
          on.click={line_actions.cancel_break(line.stall, @decision.seen)}
        >
          "Cancel"
        </button>
      </div>
    }
  </div>
}

fn news(slot: SlotView, line: Line) -> Text {
  name = line.volunteer?.name else ""
  match line.status {
    :covered if slot.phase is :ended => "{name} covered for you."
    :covered => "{name} is covering for you."
    :open if line.crossed_out.is_empty() => "Waiting for a volunteer."
    :open => "Waiting for a volunteer again. You still have your place."
    :standby if line.round is :second and slot.lines.any(other => other.round is :first) =>
      "On standby, since first breaks go before second ones. Wait, or pick another time."
    :standby => "On standby, since too few volunteers are on duty then. Wait, or pick another time."
    :held => "This can be claimed once every first break is covered."
    :missed if line.may_change => "Nobody covered this. Change it to a later time, or cancel it."
    :missed => "Nobody covered this."
  }
}
