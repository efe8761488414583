// The form that adds a market day. Most markets are weekly, so it starts from the latest day.
import icons { Icon }
import locale
import router
import widgets/dialog
import widgets/toasts
import ../../src/days { Day }
import ../../src/sample
import ./layout { Field }

pub view AddDayButton(latest: Day?) {
  var is_open = false

  <button class="primary" on.click={@is_open = true}>
    <Icon name={icons.calendar_plus}/>"Add a market day"
  </button>
  if @is_open {
    <dialog.Dialog aria-label="New market day" on.close={@is_open = false}>
      <DayForm latest={latest} on.cancel={@is_open = false}/>
    </dialog.Dialog>
  }
}

pub view SampleButton() {
  <button
    on.click={
      id = await Server.sample.load(locale.zone_name() else "UTC")
      toasts.show("To clear the sample and its people, remove its day under Market days.")
      router.push("/sheets/{id}")
    }
  >
    "Load a sample market"
  </button>
}

view DayForm(latest: Day?, on.cancel) {
  var zone_name = locale.zone_name() else "UTC"

  // allow(unchecked-edit): The latest day only suggests values, and isn't replaced.
  <form
    on.submit={
      id = await Server.days.add(form)
      router.push("/sheets/{id}")
    }
  >
    <h2>"New market day"</h2>
    <Field label="Market's name" name="title" value={latest?.title else ""} required/>
    <Field label="Date" name="date" type="date" value={latest?.date.plus_days(7)} required/>
    <div class="pair">
      <Field label="Opens" name="opens" type="time" value={latest?.opens} required/>
      <Field label="Closes" name="closes" type="time" value={latest?.closes} required/>
    </div>
    <label>
      "Length of a break"
      <select name="slot_minutes" value={latest?.slot_minutes else 20}>
        for minutes in [10, 15, 20, 30] { <option value={minutes}>"{minutes} minutes"</option> }
      </select>
    </label>
    <input type="hidden" name="zone_name" value={@zone_name}/>
    <p class="muted">"The times are in this device's time zone, {@zone_name}."</p>
    <footer>
      <button type="button" on.click={on.cancel()}>"Cancel"</button>
      <button class="primary">"Start the sheet"</button>
    </footer>
  </form>
}
