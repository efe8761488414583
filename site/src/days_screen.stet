// The list of market days.
import calls
import icons { Icon }
import locale
import extra/data_table
import widgets/dialog
import ../../src/account
import ../../src/days { Day }
import ./day_form { AddDayButton, SampleButton }
import ./layout { Shell }
import ./sheet_facts { hours_text }

view DaysScreen() at "/days" in Shell {
  live me = await Server.account.me()
  live all_days = await Server.days.list()
  live columns = [
    data_table.column("date", "Day"),
    data_table.column("title", "Market"),
    data_table.column("opens", "Hours"),
    data_table.actions_column("Actions"),
  ]
  live table = data_table.table(@all_days, day => day.id, @columns, default_sort: "-date")

  <title>"Market days"</title>
  <main class="flow">
    <header>
      <h1>"Market days"</h1>
      if @me.is_manager {
        if not @all_days.any(day => day.is_sample) { <SampleButton/> }
        <AddDayButton latest={@all_days.first_where(day => not day.is_sample)}/>
      }
    </header>
    <data_table.Table table={@table} label="Market days" empty="There are no market days yet.">
      view cell(day, field) {
        match field {
          "date" => {
            <span class="row">
              <a class="row-link" href="/sheets/{day.id}">{locale.date(day.date, :full)}</a>
              if day.is_over { <span class="badge">"Over"</span> }
            </span>
          }
          "opens" => <span class="day-hours">{hours_text(day)}</span>
          "actions" => if @me.is_manager { <RemoveButton day={day}/> }
          else => "{@table.cell_text(day, field)}"
        }
      }
    </data_table.Table>
    if @table.page_count > 1 { <data_table.Footer table={@table}/> }
  </main>
}

view RemoveButton(day: Day) {
  live decision = calls.deciding_on(day)

  <button
    class="ghost icon"
    aria-label="Remove {locale.date(day.date)}"
    on.click={
      is_sure = await dialog.confirm(
        "Remove the sheet for {locale.date(day.date)}?",
        detail: "Its shifts, breaks and notes go with it.",
        accept: "Remove the sheet",
        is_destructive: true,
      )
      if is_sure { await Server.days.remove(@decision.seen) }
    }
  >
    <Icon name={icons.trash}/>
  </button>
}
