// The form that asks for a break, or changes one.
import calls { Seen }
import widgets/dialog
import widgets/toasts
import ../../share/wording { time_text }
import ../../src/breaks
import ../../src/model/request { Need }
import ../../src/model/sheet { Spot }
import ../../src/sheets { Line, SheetView, SlotView }
import ./request_line { need_label }
import ./sheet_facts { all_lines, farmers_who_may_ask }

// What the form starts from. `line` is the request that's being changed, as it was then.
pub data Booking { slot: Int? = none, line: Line? = none }

pub fn Booking.changing(line: Line) -> Booking {
  Booking { slot: if line.status is :missed { none } else { line.terms.spot.slot }, line }
}

table need_hint(need: Need) -> Str {
  :watch => "They'll tell customers when you're back, and won't touch the cash."
  :sell  => "Only volunteers who are cleared to handle money can take this."
}

pub view BreakDialog(sheet: SheetView, my_id: Text, booking: Booking, on.close) {
  live askers = farmers_who_may_ask(sheet)
  live title = if booking.line is some(line) {
    "Change the break for {line.stall}"
  } else {
    "Ask for a break"
  }

  // A volunteer may claim the request while the form is open, and the form has to say so.
  live latest = all_lines(sheet).first_where(line => booking.line?.terms == line.terms)

  var farmer_id: Text = booking.line?.terms.spot.farmer_id
    else if @askers.any(farmer => farmer.id == my_id) { my_id } else { "" }
  var slot = booking.slot
  var need = booking.line?.terms.need else Need.watch
  var wants_to_keep = true

  // A slot has been picked that the request isn't in yet, as is always so for a new one.
  live is_moving = @slot is not none and @slot != booking.line?.terms.spot.slot
  live keepable = if @is_moving { @latest?.volunteer } else { none }
  live kept_id = if @wants_to_keep { @keepable?.id } else { none }

  // These slots are full, but would make room for this request.
  live giving_way = sheet.farmers
    .filter(farmer => farmer.id == @farmer_id and @latest?.round != :second)
    .flat_map(farmer => farmer.slots_giving_way)

  fn save() {
    index = @slot else fail calls.invalid("Pick a time.")
    if booking.line is some(line) {
      // allow(unchecked-edit): The booking keeps the line as it was when the form opened.
      await Server.breaks.change(
        Seen.of(line.terms),
        index,
        @need,
        @latest?.volunteer?.id,
        @kept_id,
      )
    } else {
      await Server.breaks.ask(sheet.day.id, Spot { slot: index, farmer_id: @farmer_id }, @need)
    }

    toasts.show("It's on the sheet for {time_text(sheet.slots[index].from)}.", kind: :success)
  }

  <dialog.Dialog aria-label="Break" on.close={on.close()}>
    <form
      data-never-store=""
      on.submit={
        await save()
        on.close()
      }
    >
      <h2>{@title}</h2>
      if booking.line is none and sheet.farmers.any(farmer => farmer.id != my_id) {
        <label>
          "For which stall?"
          <select value={edit @farmer_id} required>
            <option value="">"Choose one"</option>
            for farmer in @askers { <option value={farmer.id}>{farmer.stall}</option> }
          </select>
        </label>
      }
      <TimePicker
        slots={sheet.slots}
        giving_way={@giving_way}
        own={booking.line?.terms.spot.slot}
        chosen={edit @slot}
      />
      if @keepable is some(volunteer) {
        <label>
          <input type="checkbox" checked={edit @wants_to_keep}/>
          <span>"Keep {volunteer.name}"</span>
        </label>
      }
      <fieldset>
        <legend>"What should the volunteer do?"</legend>
        for choice in Need.all {
          <label>
            <input type="radio" name="need" checked={@need == choice} on.change={@need = choice}/>
            <span>{need_label(choice)}</span>
          </label>
        }
        <small class="muted">{need_hint(@need)}</small>
      </fieldset>
      if @slot is some(index) and @giving_way.has(index) {
        <p class="alert warning">"The sheet is full, so a second break will go on standby."</p>
      }
      if @kept_id is none
          and @slot is some(index)
          and warning(sheet.slots[index], @need, @latest, @is_moving) is some(text) {
        <p class="alert warning">{text}</p>
      }
      <footer>
        <button type="button" on.click={on.close()}>"Close"</button>
        <button class="primary">"Put it on the sheet"</button>
      </footer>
    </form>
  </dialog.Dialog>
}

// `own` is the slot in which the request already has a place.
view TimePicker(slots: List<SlotView>, giving_way: List<Int>, own: Int?, edit chosen: Int?) {
  <fieldset>
    <legend>"When?"</legend>
    <div class="times">
      for slot in slots if slot.phase is not :ended {
        <button
          type="button"
          class.primary={@chosen == slot.index}
          aria-pressed={@chosen == slot.index}
          disabled={slot.free_places == 0 and own != slot.index and not giving_way.has(slot.index)}
          on.click={@chosen = slot.index}
        >
          {time_text(slot.from)}
        </button>
      }
    </div>
  </fieldset>
}

fn warning(slot: SlotView, need: Need, line: Line?, is_moving: Bool) -> Text? {
  wants_a_seller = need is :sell and (is_moving or line?.terms.need != :sell)
  var sentences = List<Text>()
  if line?.volunteer is some(volunteer) {
    if is_moving {
      sentences.push("{volunteer.name} will come off it, and it will need covering again.")
    } else if wants_a_seller {
      return "{volunteer.name} will come off it unless they're cleared to handle money."
    }
  }

  if wants_a_seller and slot.spare_sellers <= 0 {
    sentences.push("Nobody who handles money is free then, so this may not get covered.")
  }

  if sentences.is_empty() { none } else { sentences.join(" ") }
}
