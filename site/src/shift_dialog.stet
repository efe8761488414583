// The form that puts a volunteer on duty, or takes them off.
import calls { CallError, Edit }
import editing { Draft }
import locale
import time { TimeOfDay }
import widgets/dialog
import ../../share/absences
import ../../share/wording { time_text }
import ../../src/covering
import ../../src/model/sheet { Shift }
import ../../src/sheets { Phase, SheetView, VolunteerView }

pub view ShiftDialog(sheet: SheetView, volunteer: VolunteerView, on.close) {
  var known_absence = volunteer.absence  // share/absences.stet says what this is for.
  var stopped_shift: Shift? = none       // what the form held when it said that they had left
  var draft = Draft.of(volunteer.shift).preset((edit new) => {
    if volunteer.absence is not none { new.set(@stopped_shift else rest_of_day(sheet)) }
  })

  live shift = @draft.value() else rest_of_day(sheet)
  live dropped = volunteer.needed_in.filter(index => not (@shift.from <= index < @shift.until))

  // The server checks this too. But the page has to before it reads the draft, since one that has
  // been overtaken would be stopped in other words.
  live gone_on_screen = absences.gone_refusal(volunteer.name, volunteer.absence, @known_absence)

  // Returns the server's refusal if it's that they've gone off duty, and fails with any other.
  fn save(change: Edit<Shift?>) -> CallError? {
    (sheet_id, known) = (sheet.day.id, @known_absence)
    _ = await Server.covering.set_shift(sheet_id, volunteer.id, known, change) catch refusal {
      if absences.is_gone_refusal(refusal) { return refusal }
      fail refusal
    }

    none
  }

  // Lets the next press put them back, with the times that the form has now. This asks the server,
  // since the sheet on the screen may be older than the refusal.
  fn note_absence() {
    latest = await Server.sheets.one(sheet.day.id)
    @known_absence = latest.volunteers.first_where(it => it.id == volunteer.id)?.absence
    @stopped_shift = @shift
  }

  fn go_off_duty() {
    if not volunteer.needed_in.is_empty() {
      detail = reopening_text(sheet, volunteer.needed_in)
      if not await dialog.confirm("Go off duty?", detail: detail, accept: "Go anyway") { return }
    }

    await Server.covering.end_shift(sheet.day.id, volunteer.id)
    on.close()
  }

  <dialog.Dialog aria-label="Shift" on.close={on.close()}>
    <form
      data-never-store=""
      edits={edit @draft}
      key={volunteer.id}
      on.submit={
        gone = @gone_on_screen else await save(form)
        if gone is some(refusal) {
          await note_absence()
          form.reset()
          fail refusal
        }

        on.close()
      }
    >
      <h2>"{volunteer.name}'s shift"</h2>
      <div class="pair">
        <div>
          <label>
            "From"
            <select value={edit @draft.from}>
              for slot in sheet.slots {
                <TimeOption
                  value={slot.index}
                  time={slot.from}
                  phase={slot.phase}
                  chosen={@shift.from}
                  saved={volunteer.shift?.from}
                />
              }
            </select>
          </label>
        </div>
        <div>
          <label>
            "Until"
            <select value={edit @draft.until}>
              for slot in sheet.slots {
                <TimeOption
                  value={slot.index + 1}
                  time={slot.until}
                  phase={slot.phase}
                  chosen={@shift.until}
                  saved={volunteer.shift?.until}
                />
              }
            </select>
          </label>
        </div>
      </div>
      if not @dropped.is_empty() {
        <p class="alert warning">{reopening_text(sheet, @dropped)}</p>
      }
      <footer>
        if volunteer.absence is none {
          <button type="button" class="ghost" on.click={await go_off_duty()}>"Go off duty"</button>
        }
        <button type="button" on.click={on.close()}>"Close"</button>
        <button class="primary">"Save the shift"</button>
      </footer>
    </form>
  </dialog.Dialog>
}

// A shift that has begun can keep its start, though that slot has ended. The saved time needs an
// option even if it can't be picked, since that's how the form names someone else's change.
view TimeOption(value: Int, time: TimeOfDay, phase: Phase, chosen: Int, saved: Int?) {
  live is_offered = phase is not :ended or value == chosen

  if @is_offered or saved == value {
    <option value={value} hidden={not @is_offered} disabled={not @is_offered}>
      {time_text(time)}
    </option>
  }
}

fn rest_of_day(sheet: SheetView) -> Shift {
  Shift { from: sheet.slots.count(slot => slot.phase is :ended), until: sheet.slots.size }
}

// `slots` has the slot of each break, so one may come twice.
fn reopening_text(sheet: SheetView, slots: [Int]) -> Text {
  times = sheet.slots.filter(slot => slots.has(slot.index)).map(slot => time_text(slot.from))
  if slots.size == times.size {
    return "A break will lose its cover at {locale.list(times)}."
  }

  "{slots.size} breaks will lose their cover at {locale.list(times)}."
}
