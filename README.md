# Stall Break Cover Sheet

A farmer who runs her stall alone can go six hours without a break. This web app is the market's roster for those breaks, drawn as the ruled sheet on a manager's clipboard. Each market day has one sheet, which is cut into short slots.

- **A farmer** picks a slot, and says whether she needs someone to watch her table or to keep selling. She can leave a note about prices and the cash box for whoever covers her. Once everyone who asked has a first break covered, she can ask for a second.
- **A volunteer** sets a shift, and puts their name against requests. One volunteer always stays at the information tent, so a slot has one break fewer than it has volunteers.
- **A manager** adds market days, lets people in, and clears volunteers to handle money, which they need in order to sell. She can write on the sheet for people who have no phone, and print it. "Fill the sheet" shows her a plan that covers what it can, which she can save or drop.

NOTES.md has the rest of the rules.

## Running a market morning
With Stet installed, start the server from this folder.

    ADMIN_EMAIL=meg@example.com ADMIN_PASSWORD=try-the-market stet run

That makes Meg the manager, and saves everything in data/. Her password is only for trying it on your own machine. When the server prints `ready 8080`, open http://127.0.0.1:8080.

1. Sign in as `meg@example.com`, with the password `try-the-market`.
2. Press **Add a market day**. Call it Mill Street Market, give it tomorrow's date, have it open at 10:00 am and close at 12:00 pm, and press **Start the sheet**.
3. Under **People**, press **Add someone**. Enter the name Val, choose Volunteer, leave the email blank, and press **Add**. Do the same for Wes. With no email they're *on paper*, so Meg writes for them.
4. Under **Sheet**, press **Shift** beside Val, and then **Save the shift**. Do the same for Wes. Every slot now says "1 break free".
5. Open the same address in a private window, and press **Create an account**. Enter `fay@example.com`, the name Fay and the same password, and press **Join**. The server prints a code in its terminal, since it has no mail set up. Enter that, and press **Join** again.
6. As Meg, go to **People**, and press **Let in as a farmer** beside Fay.
7. As Fay, press **Ask for a break**, pick **10:20 am**, and press **Put it on the sheet**. She's told "Waiting for a volunteer."
8. As Meg, go to **Sheet**, open the menu of three dots on Fay's line, and press **Send Wes**.

The sheet now says "1 of 1 covered", Val is at the tent, and Fay's screen says "Wes is covering for you." A volunteer who joins as Fay did can do all that alone, with **Go on duty** and **I'll cover**. To see a busier sheet, press **Load a sample market** under **Market days**.

## What a manager has to know
- **Nobody is mailed or texted about a break.** An open screen follows the sheet as it changes. A farmer who moves a covered break can take her volunteer along, and he isn't asked or told, so he learns of it from the sheet.
- **Someone on paper can't sign in,** and so has no note. If you add them again with an email, that's a second person, so take the paper one off the roster. Otherwise both can be on duty, and a plan can put one name at two stalls.
- **A day's hours can't be edited.** Remove the day and add it again, which loses its shifts, breaks and notes.
- **Turning off "Handles money" doesn't ask first.** The volunteer comes off their selling breaks that haven't ended, and turning it on again doesn't put them back.
- **Managers have to trust each other.** Any of them can demote or disable another. One who puts herself on duty and covers a stall can read its note, as any volunteer who covers it can.
- **A farmer sees who could have read her note, but that list has two limits.** Any manager can clear it by removing the market day. It also shows people by the names that they have now, which a manager can change, even her own.

## How far you can rely on it
Each rule is backed in one of three ways. To run the proofs and the tests, use `stet prove --thorough`, and then `stet test --thorough --scripts`.

Below, a slot's requests stand in a *line*. One is *on standby* if no volunteer is left for it, after the tent, the covered breaks and those ahead of it.

### What is proved
These hold for every input. The proofs take the word of Stet's store and sign-in, and say nothing of a call that panics. Where a sentence is about what *a sheet* does, it's only tested that the server gives the sheet the right person, slot and time.

**Covering**
- No sheet has anyone at two stalls at once. Whoever is covering is on duty, and if anyone is on duty, someone is at the tent.
- A sheet accepts a claim exactly when the break is open and hasn't ended, and the volunteer is on duty, free, and cleared if it's for selling. A second claim on that break is refused. The server goes by the roster for who is cleared.
- While a break stays in its slot, the server never replaces its volunteer with another. The exception is a manager's swap, in which someone who was watching moves over to sell.
- A withdrawal reopens a current farmer's request, and changes no other current farmer's. A sheet leaves it where it stands and off standby, unless it's a second break and a first one in its slot needs cover.
- Anyone but a manager can only withdraw their own name, and only until the break ends.
- When a volunteer leaves a slot, a sheet reopens only their own break, or the last in line if they were alone at the tent, and any second breaks that then have to give way.

**Asking and changing**
- A farmer who has asked has exactly one first break on a sheet, and two breaks at most.
- A sheet takes her request exactly when she may have another break, and the slot has room, hasn't ended and has no other break of hers. Room is a free place, or for a first break on a full sheet, a second one's place. The claims say as exactly when a sheet lets her move, change or cancel a break.
- While any first break needs cover, the server adds no second break, moves none, and covers none that had nobody. The exception is a manager's change that covers every first break too.
- When a farmer asks or moves, the server takes neither the volunteer nor the place from anyone else's first break.
- In a slot that hasn't begun, a sheet leaves no first break on standby behind a covered second one when a request joins, a volunteer leaves, or a cancellation makes a second break a first. No more second breaks give way than are needed.
- When the server saves a change to a break, nobody comes off that break but the volunteer whom the page said that it was showing.
- A move that keeps its volunteer leaves the break at its new time with that same volunteer, or else changes nothing.

**Filling the sheet**
- A saved plan costs no covered break its cover or its time, and changes nobody's stall in a slot that has begun. Every farmer has the breaks that she had.
- A save makes just the changes that the page sent, or else none. Filling again at once, with the same choice about moves, finds nothing to do.
- In the slots that haven't begun, a plan leaves nothing that could be claimed, going by the list of cleared volunteers that it's given.

**Notes and people**
- The server gives a note only to its farmer, and to a volunteer whose break for her hasn't ended. Nobody else can tell that it exists by reading, copying or saving a note, though timing isn't covered.
- Only she can write it, apart from a change that adds or removes its sheet.
- Anyone else who is given her note is on her list of those who could have read it. Asking for a list gives the user only their own.
- Only a manager lets people in or clears them. Inviting someone, or adding them on paper, changes no sheet and nobody who was listed.

### What is checked on every change
These aren't proved, but the running server refuses to save a change that breaks one.
- No two market days overlap, so nobody is booked on two sheets at once.
- Only a manager writes on a sheet for someone else. The exceptions are that a farmer may keep her volunteer when she moves, a break may reopen to staff the tent or to give way, and a former farmer's request may go with its volunteer.
- In the slots that haven't ended, everyone on duty is a volunteer, and everyone who is selling is cleared.
- No change of any kind puts a first break on standby behind a covered second one, before their slot begins.
- Until a sheet closes, every uncovered request on it is a farmer's, unless an earlier release left it otherwise.
- A sheet that has closed keeps its requests.

### What is only tested
The code has some finer claims too, but take anything that isn't listed above as only tested. These are the parts that matter most.
- **The page.** That covers all that it shows, and that it sends what it shows. It also covers the shift form, which never puts a volunteer back on duty without saying that he left.
- **The order of a line.** The proofs mostly take it from the code, so who is "last in line" rests on tests.
- **A plan's choices,** such as which break goes first, who covers it and where it moves to, and that only a manager can see one.
- **The rest of who may see what.** That includes who is shown a sheet, and that no other reply gives away a note or a farmer's list.
- **That the server lets every valid write through,** and which reason it gives when it refuses one.
- **Writes that arrive together.** It's up to Stet's store that they take turns.
- **Changes to the roster,** as in which breaks someone loses when they leave it, and also time zones and reading older sheets.

src/whole_day.tests draws whole market days, some with four people writing at once, and compares the server with a plain model. src/first_morning.tests follows the example above. test/large_plan.py needs Python 3.9 or later, and checks that planning, saving and moving each take under two seconds with 143 slots and 300 farmers.

## The code
- src/model/ has the rules of a sheet, as plain values. Start at slot.stet, and then read sheet.stet and sheet_changes.stet. filling.stet and plan.stet fill a sheet. The files that end in \_spec have the words that the claims use, and sheet_promises.stet has what follows from them.
- src/state.stet has the tables, and lists the rules that every change has to pass. Those about sheets are spelled out in src/sheet_rules.stet.
- src/access.stet says who may do what. Most other files in src/ export what the page calls.
- site/src/ is the page, and its main screen is in sheet_screens.stet. share/ has what both the page and the server use.

While you work, add `--watch` to the command above, and open http://127.0.0.1:8081 instead. The page then takes each edit while it's open. That and the tests need Node 22.15 or later.

The page uses Stet's look, icons, dialogs, menus and toasts, and extra/data_table for People, Market days and a plan. The sheet itself isn't a data table, since it's a paper form with a blank line in every slot, and sorting or filtering it would hide who is ahead in line.

## Putting it online
For a hosting service, run `stet release --verify --target x86_64-linux-gnu` and then `stet deploy docker`, which adds a Dockerfile and out/backup. Ship everything in out/, and give it these settings. `stet doc DEPLOY BACKUPS` has the rest.
- HOST=0.0.0.0 serves other machines, and PORT is 8080 by default. HOSTS lists the names that people call it by, separated by commas, such as notes.example.com or a router's nas.lan or nas.fritz.box. The server refuses any other, apart from an address or a local name such as localhost.
- STET_BEHIND_PROXY=https says that a proxy in front of it handles TLS. With no proxy, as on a local network, set it to `none`. Passwords and cookies then travel unencrypted.
- DATA is the folder that it saves in, which has to be on a disk that lasts. After the first start, set DATA_THERE=1, so that it won't start empty if that disk is missing. Back it up with `out/backup --from FOLDER --to NEW_FOLDER`, and never with cp. Do that before an upgrade, since an earlier release may not start on this one's data.
- ADMIN_EMAIL and ADMIN_PASSWORD add a manager. Use an address that's yours, since its mail can reset the password. If no manager can sign in, a new address adds another.
- SMTP is the mail relay's HOST:PORT, and SMTP_LOGIN is user:password@HOST if it needs a login. MAIL_FROM is the sender's address, and SITE_URL is where a mail's links lead.
