// The plan to fill a sheet, which a manager saves or drops.
import calls { Seen }
import extra/data_table { Query }
import widgets/dialog
import widgets/toasts
import ../../share/wording { nothing_to_cover, time_text }
import ../../src/model/plan { Reason }
import ../../src/plans { ChangeRow, GapRow, PlanView }
import ./request_line { NeedTag }

table reason_text(reason: Reason) -> Str {
  :begun     => "Its slot has begun."
  :standby   => "It's on standby."
  :held      => "First breaks come first."
  :no_seller => "Nobody who handles money is free."
}

pub view PlanDialog(sheet_id: Text, on.close) {
  var may_move = true

  // This doesn't follow the sheet, or it could change just as she presses Save.
  var shown: PlanView? = none
  var stopped_saves = 0
  var warning: Text? = none

  task look {
    restart on @may_move, @stopped_saves

    @shown = none
    @shown = await Server.plans.preview(sheet_id, @may_move) catch refusal {
      @warning = refusal.message
      none
    }
  }

  fn save() {
    terms = @shown?.terms else return

    // allow(unchecked-edit): No refresh changes the plan that's shown.
    await Server.plans.save(Seen.of(terms)) catch refusal {
      if refusal.code != "changed_elsewhere" { fail refusal }
      @warning = refusal.message
      @stopped_saves += 1
      return
    }

    toasts.show("The plan is on the sheet.", kind: :success)
    await on.close()
  }

  <dialog.Dialog class="plan" aria-label="Fill the sheet" on.close={on.close()}>
    <form data-never-store="" on.submit={await save()}>
      <h2>"Fill the sheet"</h2>
      if @warning is some(text) { <p class="alert warning" role="alert">{text}</p> }
      <label>
        <input type="checkbox" checked={edit @may_move} on.change={@warning = none}/>
        <span>"Move first breaks that can't be covered where they are"</span>
      </label>
      if @shown is some(shown) {
        if shown.changes.is_empty() {
          <p role="status">{nothing_to_cover}</p>
        } else {
          <Changes rows={shown.changes}/>
        }
        if not shown.gaps.is_empty() { <Gaps rows={shown.gaps}/> }
      }
      <footer>
        <button type="button" on.click={on.close()}>"Drop the plan"</button>
        <button class="primary" disabled={@shown?.changes.is_empty() else true}>
          "Save the plan"
        </button>
      </footer>
    </form>
  </dialog.Dialog>
}

// The rows stay in time order. Each table is one long page, since an unpaged one cuts off its
// cells.
fn columns_ending(field: Str, label: Str) -> List<data_table.Column> {
  [
    data_table.column("time", "Time", sortable: false),
    data_table.column("stall", "Stall", sortable: false, cell_class: "wraps"),
    data_table.column("need", "Needs", sortable: false),
    data_table.column(field, label, sortable: false, cell_class: "wraps"),
  ]
}

view Changes(rows: List<ChangeRow>) {
  live columns = columns_ending("volunteer", "Covered by")
  live table = data_table.table(rows, row => row.id, @columns, Query { page_size: rows.size })

  <h3>"{rows.size.with_noun("break", "breaks")} would change"</h3>
  <data_table.Table table={@table} label="Changes" class="changes">
    view cell(row, field) {
      match field {
        "time" => <Changed text={time_text(row.time)} was={row.old_time.map(it => time_text(it))}/>
        "stall" => "{row.stall}"
        "need" => <NeedTag need={row.need}/>
        else => <Changed text={row.volunteer} was={row.old_volunteer}/>
      }
    }
  </data_table.Table>
}

view Changed(text: Text, was: Text?) {
  <span>
    {text}
    if was is some(earlier) { " " <small class="muted">"(was {earlier})"</small> }
  </span>
}

view Gaps(rows: List<GapRow>) {
  live columns = columns_ending("reason", "Why")
  live table = data_table.table(rows, row => row.id, @columns, Query { page_size: rows.size })

  <h3>"{rows.size.with_noun("break", "breaks")} would stay uncovered"</h3>
  <data_table.Table table={@table} label="Uncovered" class="gaps">
    view cell(row, field) {
      match field {
        "time" => "{time_text(row.time)}"
        "stall" => "{row.stall}"
        "need" => <NeedTag need={row.need}/>
        else => "{reason_text(row.reason)}"
      }
    }
  </data_table.Table>
}
