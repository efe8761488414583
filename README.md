# Stall Break Cover Sheet

A market day roster, drawn as the ruled sheet on a manager's clipboard. Farmers who work alone ask for a short break, volunteers put their names against the requests, and one always stays at the information tent. NOTES.md has the rules.

    ADMIN_EMAIL=you@example.com ADMIN_PASSWORD=… stet run --watch

Open http://127.0.0.1:8081, sign in as that manager, and add a market day or load the sample market. To try it as a farmer or a volunteer, create an account in another browser, with the code that the server prints, and let it in under People. The server starts without those settings too, but then there's nobody to let people in. `stet run --watch` and the tests need Node 22.15 or later.

Managers can write on the sheet for people who have no phone, and print it. "Fill the sheet" shows a manager a plan that covers what it can, with moves and swaps, which she can save or drop. Any manager can demote or disable another. A manager who puts herself on duty and covers a stall can read its note, as any volunteer who covers it can.

Someone on paper who is added again with an email is a second person, so take the paper one off the roster. Otherwise both can be on duty, and a plan can put one name at two stalls.

A farmer who moves a covered break can take her volunteer along, by leaving "Keep Wes" ticked. He isn't asked or told, so he learns of it from the sheet.

Under her note, a farmer sees who could have read it. That list has two limits. Removing the market day clears it, along with the sheet and the note, and any manager can do that. It also shows people by the names that they have now, which a manager can change.

## What's proved and what's tested
Run `stet prove --thorough`, and then `stet test --thorough --scripts`.

Each slot has a *line* of requests. One is *on standby* if no volunteer is left for it, after the tent, the covered breaks and those ahead of it. A rule that's *checked on every change* isn't proved, but the running server won't save a change that breaks it.

These gaps apply to the whole table:
- **The order of a line is only partly proved.** First breaks go before second ones, a new request joins the back of its kind, and in becoming a first, a second break passes no first break that was asked for before it. Beyond that, the proofs take the order from the code, so who is "last in line" is only tested.
- **Most proofs are of a sheet's own rules.** Unless a row says what the server does or saves, it's only tested that the server gives the sheet the right person, slot and time. That it lets every valid write through is only tested too.
- The proofs take the word of Stet's store and sign-in, and say nothing of a call that panics.

| Rule | What's proved | Where the proof stops |
|-|-|-|
| Nobody is at two stalls at once | On every sheet, each slot ends after it starts, no two overlap, and a volunteer has one stall at most in each | That two sheets don't overlap is checked on every change. Finding the sheets that would is only tested |
| One volunteer stays at the tent | In every slot, whoever is covering is on duty, and if anyone is on duty, someone is at the tent. A volunteer who leaves a slot reopens just their own break, or the last in line if they were alone at the tent, and any second breaks that then give way | |
| A slot has one place fewer than it has volunteers | A sheet takes a farmer's request exactly when she may have another break, and the slot has room, hasn't ended and has no other break of hers. Room is a free place. On a full sheet, a first break may also take a second one's place, in a slot that hasn't begun. A new request isn't on standby, and the server saves the slot and the need that she asked for | |
| A covered second break gives way to a first | In a slot that hasn't begun, no first break is left on standby while a second is covered. That's proved for three changes: a request joins the slot, a volunteer leaves it, or a cancellation makes a second break there a first. Those that give way are the last covered ones in line, keep their slot, and are no more than are needed | That no other change puts a first break behind a covered second is checked on every change |
| A first break loses nothing when another farmer asks or moves | After the server saves either, every other farmer's first break is as it was, and none is newly on standby | |
| Of two claims, exactly one gets the request | A sheet accepts a claim exactly when the break is open and hasn't ended, and the volunteer is on duty, free, and cleared if it's for selling. A break isn't open while it's on standby, or waiting for first breaks. A claim changes no other request, and the next claim is refused. Only a manager's swap replaces one volunteer with another: before the slot begins, someone who was watching is crossed out, and takes a selling break there that had nobody | That changes take turns is up to Stet's store, and races are tested |
| A withdrawal keeps the request's place | The server reopens that request where it stands, and changes no other. A sheet doesn't then put it on standby, unless it's a second break and a first one in its slot needs cover. While a request is on standby, so is every uncovered one behind it. Anyone but a manager can only withdraw their own name, and only until the break ends | A former farmer's request is canceled when it loses its volunteer. That's only tested, as is the order of the line afterwards. Even then, it's proved that no current farmer's request changes, apart from the one withdrawn from |
| A farmer has one first break, and two breaks at most | It's true of every sheet. The one that she asks for first is her first, and if she cancels that, the other takes over | |
| Second breaks wait for every first one | While a sheet has an uncovered first break, the server adds or moves no second break. Nor does it cover an uncovered second one, unless the same change is a manager's, and covers every first break too | That only farmers' requests hold them up is checked on every change |
| Filling does no harm | Once a plan is saved, every covered break is still covered in its slot, and in a slot that has begun, everyone is at the stall that they were at. An uncovered second break has been given cover only if every first one has it. Every farmer has the breaks that she had, and a closed sheet isn't filled | That only a manager can see a plan, and that looking at one opens no note, are only tested |
| What's saved is the plan that she saw | A save that succeeds makes each change that the page sent, with that slot, need, volunteer, old slot and old volunteer, and changes no other request or sheet. One that fails changes nothing. Filling again at once, with the same box, finds nothing to do | That the page shows the changes that it sends, that saving changes nobody's shift, and that a plan which is still good isn't refused, are only tested |
| A plan leaves nothing that could be claimed | In the slots that haven't begun, it leaves no break that someone at the tent could claim, going by the list of cleared volunteers that it's given | Making that list, which break goes first, who covers it, where it moves to, that every possible move and swap is made, and the reasons for the rest, are only tested |
| Moving, changing and canceling | The proofs say exactly when a sheet allows each, and what it does to the farmer's request. Nobody else's changes, unless it's a second break that gives way. A break can't be canceled once the sheet has closed. After the server saves a change to selling, whoever is still on the break is cleared. A change that the server saves takes nobody off the break but the volunteer whom the page said that it was showing there | Another farmer's break can still go on standby, when a cancellation makes a second break a first. A volunteer whom she hadn't seen is safe because the server checks for one on every call. That the page sends the one whom it shows, and that a change which takes nobody off isn't refused, are only tested. That nothing else takes a request off a closed sheet is checked on every change |
| A move keeps its volunteer, or changes nothing | A save that keeps someone succeeds only if they were on that very break. The break is then in its new slot, which hadn't begun, with the same volunteer and the same names crossed out. No other request, list or sheet changes, and second breaks stay open if they were. A save that fails changes nothing. A sheet allows it exactly when it would allow the move, and that volunteer is on the break, is on duty and free in a new slot that hasn't begun, and is cleared if it's to be selling | Which refusal is given, and that the page sends the volunteer whom its box names, are only tested |
| Only cleared volunteers sell | The server accepts a claim on a selling request only if the roster has the volunteer as cleared. Only a manager clears people or lets them in | That nobody uncleared is left selling after a plan is saved, or a request or the roster changes, is checked on every change |
| A note is seen only by its farmer and whoever is covering | Asking for a note gives that farmer's text for that day to her, and to a volunteer whose break for her hasn't ended, if they may see the sheet. Nobody else gets it, and no other code can open it. Others can't tell that it exists by reading, copying or saving a note | That the other routes don't tell whether there's a note is only tested, by comparing all that's sent with one and without. "Copy last time's note" gives one of her own, but that it's the latest is only tested. Timing isn't covered |
| A farmer can tell who could have read her note | Whoever is covering her, or is given her note, is on her list. A claim or a swap adds the break's new volunteer to the end, unless they're there already, and no other edit of a sheet changes a list. Asking for a list gives the user their own, and no other code can ask a sheet for one | That a plan adds only the volunteers whom it shows, that the server never replaces a sheet with a fresh one, that nothing sent to others depends on her list, and that an older sheet's lists start with its crossed-out names too, are only tested |
| Only a farmer writes her note | It's true of every change that the server saves, apart from one that adds or removes the note's sheet | |
| Adding someone replaces nobody | Inviting someone, or adding them on paper, changes no sheet and nobody who was listed | |
| Only a manager writes on a sheet for someone else | Nothing | It's checked on every change, with three exceptions. A farmer may keep her volunteer when she moves a break. Someone else's break may reopen, to keep the tent staffed or to give way. A former farmer's request may go when its volunteer comes off, which makes any other of hers her first |

src/whole_day.tests draws whole market days, with selling, clearances, full sheets, kept volunteers, filling and changes to the roster, and compares what's accepted and what the sheet and its plans show with a plain model. It also sends four writes at once, and expects what some order of them would give. test/large_plan.py needs Python 3.9 or later, and checks that the built server shows and saves a plan for 143 slots and 300 farmers, and moves a break on that sheet, in under two seconds each.

src/shift_form.tests draws mornings on which a volunteer comes and goes under an open shift form. That the form never puts him back without saying that he left is only tested.

Everything else is only tested too, including who is shown a sheet, which breaks someone loses when they leave the roster, time zones, and all that the page shows.

## The code
- src/model/ has the rules of a sheet, as plain values. Start at slot.stet, and then sheet.stet. sheet_promises.stet has what people can count on, sheet_spec.stet the words that the claims use, and sheet_upgrade.stet reads older sheets. filling.stet fills a sheet, filling_spec.stet says what that may do, and plan.stet lists what it changed.
- src/state.stet has the tables and what every change is checked for, and src/access.stet says who may do what. Most other files in src/ export what the page calls.
- site/src/ is the page, and its main screen is in sheet_screens.stet.

The page uses Stet's look, icons, dialogs, menus and toasts, and extra/data_table for People, Market days and a plan. The sheet itself isn't a data table, since it's a paper form with a blank line in every slot, and sorting or filtering it would hide who is ahead in line.

## Putting it online
For a hosting service, run `stet release --verify --target x86_64-linux-gnu` and then `stet deploy docker`, which adds a Dockerfile and out/backup. Ship everything in out/, and give it these settings. `stet doc DEPLOY BACKUPS` has the rest.
- HOST=0.0.0.0 serves other machines, and PORT is 8080 by default. HOSTS lists the names that people call it by, separated by commas, such as notes.example.com or a router's nas.lan or nas.fritz.box. The server refuses any other, apart from an address or a local name such as localhost.
- STET_BEHIND_PROXY=https says that a proxy in front of it handles TLS. With no proxy, as on a local network, set it to `none`. Passwords and cookies then travel unencrypted.
- DATA is the folder that it saves in, which has to be on a disk that lasts. After the first start, set DATA_THERE=1, so that it won't start empty if that disk is missing. Back it up with `out/backup --from FOLDER --to NEW_FOLDER`, and never with cp. Do that before an upgrade, since an earlier release may not start on this one's data.
- ADMIN_EMAIL and ADMIN_PASSWORD add a manager. Use an address that's yours, since its mail can reset the password. If no manager can sign in, a new address adds another.
- SMTP is the mail relay's HOST:PORT, and SMTP_LOGIN is user:password@HOST if it needs a login. MAIL_FROM is the sender's address, and SITE_URL is where a mail's links lead.
