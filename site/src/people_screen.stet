// The managers' list of people. For anyone else the query is refused, and they get the error page.
import fields
import icons { Icon }
import extra/data_table { DataTable }
import ../../src/model/person { Kind }
import ../../src/people { Listing }
import ./layout { Shell }
import ./person_forms { NewPersonDialog, PersonMenu, kind_label }

view PeopleScreen() at "/people" in Shell {
  live everyone = await Server.people.list()
  live newcomers = @everyone.filter(listing => listing.profile.kind is :newcomer)
  var is_adding = false

  <title>"People"</title>
  <main class="flow">
    <header>
      <hgroup>
        <h1>"People"</h1>
        <p>"Only volunteers who handle money can take the breaks that need selling."</p>
      </hgroup>
      <button class="primary" on.click={@is_adding = true}>
        <Icon name={icons.user_plus}/>"Add someone"
      </button>
    </header>
    if not @newcomers.is_empty() {
      <div class="card stack">
        <h2>"Waiting to be let in"</h2>
        <ul class="list">
          for newcomer in @newcomers { <NewcomerRow newcomer={newcomer}/> }
        </ul>
      </div>
    }
    <Roster listings={@everyone.filter(listing => listing.profile.kind is not :newcomer)}/>
    if @is_adding { <NewPersonDialog on.close={@is_adding = false}/> }
  </main>
}

view NewcomerRow(newcomer: Listing) {
  live name = newcomer.profile.name

  <li>
    <div>
      {@name}
      if not newcomer.profile.stall.is_blank() { ", of {newcomer.profile.stall}" }
      <small>{newcomer.account?.email else ""}</small>
    </div>
    <span class="row">
      for kind in [Kind.farmer, Kind.volunteer] {
        <button
          aria-label="Let {@name} in as a {kind.name}"
          on.click={await Server.people.let_in(newcomer.id, kind)}
        >
          "Let in as a {kind.name}"
        </button>
      }
      <button
        class="ghost"
        aria-label="Turn {@name} away"
        on.click={await Server.people.let_in(newcomer.id, :off_roster)}
      >
        "Turn away"
      </button>
    </span>
  </li>
}

// What the table sorts and searches by.
data Row { id: Text, name: Text, stall: Text, kind: Kind, is_cleared: Bool, email: Text }

Row is fields.Fields

fn Row.new(listing: Listing) -> Row {
  Row {
    id: listing.id,
    name: listing.profile.name,
    stall: if listing.profile.kind is :farmer { listing.profile.stall } else { "" },
    kind: listing.profile.kind,
    is_cleared: listing.profile.is_cleared,
    email: listing.account?.email else "On paper only",
  }
}

view Roster(listings: List<Listing>) {
  live columns = [
    data_table.column("name", "Person", also_shows: ["stall"]),
    data_table.column("kind", "At the market"),
    data_table.column("is_cleared", "Money"),
    data_table.column("email", "Account"),
    data_table.actions_column("Actions"),
  ]
  live rows = listings.map(listing => Row(listing))
  live table = data_table.table(@rows, row => row.id, @columns, default_sort: "kind,name")

  <div>
    <DataTable table={@table} label="People">
      view cell(row, field) {
        listing = listings.first_where(it => it.id == row.id) else return
        <Cell row={row} listing={listing} field={field}/>
      }
    </DataTable>
  </div>
}

view Cell(row: Row, listing: Listing, field: Str) {
  match field {
    "name" => {
      <strong>{row.name}</strong>
      if not row.stall.is_blank() { <div class="person-stall muted">{row.stall}</div> }
    }
    "kind" => <span class="person-kind">{kind_label(row.kind)}</span>
    "is_cleared" => if row.kind is :volunteer { <ClearedSwitch row={row}/> }
    "email" => {
      <span class="row">
        <span class="person-email">{row.email}</span>
        if listing.account is some(account) {
          if account.is_manager { <span class="badge primary">"Manager"</span> }
          if account.is_invited { <span class="badge">"Invited"</span> }
          if account.is_disabled { <span class="badge danger">"Disabled"</span> }
        }
      </span>
    }
    else => <PersonMenu listing={listing}/>
  }
}

view ClearedSwitch(row: Row) {
  live is_cleared = Server.people.set_cleared.pending_for(row.id)?.is_cleared else row.is_cleared

  <label>
    <input
      type="checkbox"
      role="switch"
      aria-label="{row.name} handles money"
      checked={@is_cleared}
      on.change={Server.people.set_cleared(row.id, checked)}
    />
    if @is_cleared { "Handles money" } else { "Watches only" }
  </label>
}
