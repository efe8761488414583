// What a manager keeps an eye on beside the sheet.
import icons { Icon }
import ../../src/people
import ../../src/sheets { SheetView, VolunteerView }
import ./sheet_facts { all_lines, shift_text }
import ./shift_dialog { ShiftDialog }

pub view ManagerPanel(sheet: SheetView) {
  <Newcomers/>
  <section class="card stack">
    <h2>"Volunteers"</h2>
    if sheet.volunteers.is_empty() {
      <p class="muted">
        "It takes two on duty to offer a break. " <a href="/people">"Add your volunteers"</a> "."
      </p>
    } else {
      <ul class="list">
        for volunteer in sheet.volunteers { <VolunteerRow sheet={sheet} volunteer={volunteer}/> }
      </ul>
    }
  </section>
  <NotYetAsked sheet={sheet}/>
  <button class="wide-only" on.click={Window.print()}>
    <Icon name={icons.printer}/>"Print the sheet"
  </button>
}

view Newcomers() {
  live everyone = Server.people.list()
  live waiting = @everyone?.count(listing => listing.profile.kind is :newcomer) else 0

  if @waiting > 0 {
    <p class="alert warning">
      <a href="/people">"{@waiting.with_noun("person is", "people are")} waiting to be let in"</a>
    </p>
  }
}

view VolunteerRow(sheet: SheetView, volunteer: VolunteerView) {
  live stalls = all_lines(sheet).count(line => line.volunteer?.id == volunteer.id)
  var is_editing = false

  <li>
    <div>
      "{volunteer.name} "
      if volunteer.handles_money {
        <span class="success" role="img" title="Handles money" aria-label="Handles money">
          <Icon name={icons.banknote}/>
        </span>
      }
      <small class="duty">
        if volunteer.shift is some(shift) {
          "{shift_text(sheet, shift)} · {@stalls.with_noun("stall", "stalls")}"
        } else {
          "Not on duty"
        }
      </small>
    </div>
    if not sheet.day.is_over {
      <button class="small" aria-label="Set {volunteer.name}'s shift" on.click={@is_editing = true}>
        "Shift"
      </button>
    }
    if @is_editing {
      <ShiftDialog sheet={sheet} volunteer={volunteer} on.close={@is_editing = false}/>
    }
  </li>
}

// The farmer who most needs a break may be too busy to ask for one.
view NotYetAsked(sheet: SheetView) {
  live ids_on_sheet = all_lines(sheet).map(line => line.terms.spot.farmer_id)
  live others = sheet.farmers.filter(farmer => not @ids_on_sheet.has(farmer.id))

  if not @others.is_empty() and not sheet.day.is_over {
    <section class="card stack">
      <h2>"Haven't asked yet"</h2>
      <p class="not-asked">{@others.map(farmer => farmer.stall).join(", ")}</p>
      <small class="muted">"To write one in, press Ask beside a slot."</small>
    </section>
  }
}
