// What a manager can do to one person, and the forms that add and edit one.
import editing { Draft }
import icons { Icon }
import widgets/dialog
import widgets/menus { Menu, MenuItem }
import widgets/toasts
import ../../src/model/person { Kind }
import ../../src/people { Account, Listing }
import ../../src/profile { Profile }
import ./layout { Field }

pub table kind_label(kind: Kind) -> Str {
  :newcomer   => "Waiting to be let in"
  :farmer     => "Farmer"
  :volunteer  => "Volunteer"
  :off_roster => "Not on the roster"
}

pub view PersonMenu(listing: Listing) {
  var is_editing = false

  <Menu class="ghost icon" aria-label="More for {listing.profile.name}">
    view label() { <Icon name={icons.ellipsis}/> }
    <MenuItem on.click={@is_editing = true}>"Edit"</MenuItem>
    if listing.account is some(account) and not listing.is_me {
      <AccountItems id={listing.id} profile={listing.profile} account={account}/>
    }
  </Menu>
  if @is_editing {
    <EditPersonDialog listing={listing} on.close={@is_editing = false}/>
  }
}

view AccountItems(id: Text, profile: Profile, account: Account) {
  if account.is_manager {
    <MenuItem on.click={await Server.people.set_role(id, :member)}>"Remove as manager"</MenuItem>
  } else {
    <MenuItem on.click={promote(id, profile.name)}>"Make a manager"</MenuItem>
  }
  if account.is_disabled {
    <MenuItem on.click={await Server.people.set_disabled(id, false)}>"Enable account"</MenuItem>
  } else {
    <MenuItem on.click={disable(id, profile.name)}>"Disable account"</MenuItem>
  }
  if account.is_invited and not account.is_disabled {
    <MenuItem on.click={await invite(profile, account.email)}>"Send a new link"</MenuItem>
  }
  if account.is_invited {
    <MenuItem on.click={take_back(id, profile.name)}>"Take back the invitation"</MenuItem>
  }
}

fn invite(profile: Profile, address: Text) {
  await Server.people.invite(profile, address)
  toasts.show("An invitation is on its way to {address}.", kind: :success)
}

action promote(id: Text, name: Text) {
  overlap if running

  detail = "A manager can remove or disable any other, including you."
  if await dialog.confirm("Make {name} a manager?", detail: detail, accept: "Make them a manager") {
    await Server.people.set_role(id, :manager)
  }
}

action disable(id: Text, name: Text) {
  overlap if running

  detail = "They'll be signed out, and taken off the roster and any breaks that are still to come."
  if await dialog.confirm(
    "Disable {name}?",
    detail: detail,
    accept: "Disable",
    is_destructive: true,
  ) {
    await Server.people.set_disabled(id, true)
  }
}

action take_back(id: Text, name: Text) {
  overlap if running

  detail =
    "Their link will end. They'll be taken off the roster and any breaks that are still to come."
  if await dialog.confirm(
    "Take back {name}'s invitation?",
    detail: detail,
    accept: "Take it back",
    is_destructive: true,
  ) {
    await Server.people.withdraw(id)
  }
}

pub view NewPersonDialog(on.close) {
  var draft = Draft<Profile>.blank().preset((edit new) => new.kind.set(:farmer))

  fn add(profile: Profile, email: Text?) {
    if email is some(address) {
      await invite(profile, address)
    } else {
      _ = await Server.people.add_on_paper(profile)
    }
  }

  <dialog.Dialog aria-label="Add someone" on.close={on.close()}>
    <form
      edits={edit @draft}
      key={1}
      on.submit={
        await add(form)
        on.close()
      }
    >
      <h2>"Add someone"</h2>
      <ProfileFields profile={edit @draft}/>
      <Field label="Email, if they have one" name="email" type="email" autocomplete="off"/>
      <p class="muted">
        "With an email, they're invited to sign in. Without one, you write on the sheet for them."
      </p>
      <footer>
        <button type="button" on.click={on.close()}>"Cancel"</button>
        <button class="primary">"Add"</button>
      </footer>
    </form>
  </dialog.Dialog>
}

view EditPersonDialog(listing: Listing, on.close) {
  var draft = Draft.of(listing.profile)

  <dialog.Dialog aria-label="Edit {listing.profile.name}" on.close={on.close()}>
    <form
      edits={edit @draft}
      key={listing.id}
      on.submit={
        await Server.people.update(listing.id, form)
        on.close()
      }
    >
      <h2>"Edit {listing.profile.name}"</h2>
      <ProfileFields profile={edit @draft}/>
      if @draft.kind.value() != listing.profile.kind and listing.profile.kind is not :off_roster {
        <p class="alert warning">
          "They'll come off any shifts and breaks that are still to come."
        </p>
      }
      <footer>
        <button type="button" on.click={on.close()}>"Cancel"</button>
        <button class="primary">"Save"</button>
      </footer>
    </form>
  </dialog.Dialog>
}

view ProfileFields(edit profile: Draft<Profile>) {
  <Field label="Name" value={edit @profile.name} required autocomplete="off"/>
  <label>
    "What they do"
    <select value={edit @profile.kind}>
      for kind in [Kind.farmer, Kind.volunteer, Kind.off_roster] {
        <option value={kind.name}>{kind_label(kind)}</option>
      }
    </select>
  </label>
  if @profile.kind.value() is some(:farmer) {
    <Field label="Stall" value={edit @profile.stall} autocomplete="off"/>
  }
  if @profile.kind.value() is some(:volunteer) {
    <label>
      <input type="checkbox" checked={edit @profile.is_cleared}/>"Cleared to handle money"
    </label>
  }
}
