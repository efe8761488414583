// The screens that show a sheet. The first one has today's, or else the next.
import icons { Icon }
import locale
import ../../src/account { Me }
import ../../src/sheets { SheetView }
import ./break_dialog { Booking, BreakDialog }
import ./clipboard { Clipboard }
import ./day_form { AddDayButton, SampleButton }
import ./farmer_panel { FarmerPanel }
import ./layout { Shell }
import ./manager_panel { ManagerPanel }
import ./plan_dialog { PlanDialog }
import ./volunteer_panel { VolunteerPanel }

view Home() at "/" in Shell {
  live me = await Server.account.me()
  live current = await Server.sheets.current()

  if @current is some(sheet) {
    <Desk key={sheet.day.id} sheet={sheet} me={@me}/>
  } else if @me.is_let_in {
    <NoSheet is_manager={@me.is_manager}/>
  } else {
    <NotLetIn me={@me}/>
  }
}

view SheetScreen(id: Text) at "/sheets/{id}" in Shell {
  live me = await Server.account.me()
  live sheet = await Server.sheets.one(id)

  <Desk sheet={@sheet} me={@me}/>
}

view Desk(sheet: SheetView, me: Me) {
  var booking: Booking? = none
  var is_filling = false

  // Slots begin and end with nothing being saved, so following changes isn't enough.
  task follow_the_clock {
    run while not sheet.day.is_over

    loop {
      await sleep(30s)
      Server.refresh()
    }
  }

  <title>"{sheet.day.title}: break cover"</title>
  <main class="desk">
    <aside class="stack" aria-label="Your day" class.follows-sheet={me.profile.kind is :off_roster}>
      <p class="day-date muted">{locale.date(sheet.day.date, :full)}</p>
      if sheet.farmers.first_where(it => it.id == me.id) is some(farmer) {
        <FarmerPanel sheet={sheet} farmer={farmer} on.book={@booking = value}/>
      }
      if sheet.volunteers.first_where(it => it.id == me.id) is some(volunteer) {
        <VolunteerPanel key={me.id} sheet={sheet} volunteer={volunteer}/>
      }
      if me.is_manager { <ManagerPanel sheet={sheet}/> }
    </aside>
    <Clipboard sheet={sheet} me={me} on.book={@booking = value} on.fill={@is_filling = true}/>
  </main>
  if @booking is some(booking) {
    <BreakDialog sheet={sheet} my_id={me.id} booking={booking} on.close={@booking = none}/>
  }
  if @is_filling {
    <PlanDialog sheet_id={sheet.day.id} on.close={@is_filling = false}/>
  }
}

view NoSheet(is_manager: Bool) {
  <main class="flow narrow">
    <div class="empty">
      <Icon name={icons.clipboard_list}/>
      <h1>"The clipboard is empty"</h1>
      if is_manager {
        <p>"Start a sheet for your next market day, or try things out on a made-up one."</p>
        <div class="row"><AddDayButton latest={none}/><SampleButton/></div>
      } else {
        <p>"The sheet will show here once the manager has added a market day."</p>
      }
    </div>
  </main>
}

view NotLetIn(me: Me) {
  <main class="flow narrow">
    <div class="empty">
      <Icon name={icons.store}/>
      if me.profile.kind is :newcomer {
        <h1>"You're nearly in"</h1>
        <p>
          "Ask the market manager to let you in. The sheet will show here as soon as they have."
        </p>
      } else {
        <h1>"You aren't on the roster"</h1>
        <p>"If you should be, ask the market manager."</p>
      }
    </div>
  </main>
}
