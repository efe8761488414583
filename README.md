# Stall Break Cover Sheet

A market day roster, drawn as the ruled sheet on a manager's clipboard. Farmers who work alone ask for a short break, volunteers put their names against the requests, and one always stays at the information tent. NOTES.md has the rules, and the questions that are still open.

    ADMIN_EMAIL=you@example.com ADMIN_PASSWORD=… stet run --watch

Open http://127.0.0.1:8081, sign in as that manager, and add a market day or load the sample market. To try it as a farmer or a volunteer, create an account in another browser, with the code that the server prints, and let it in under People. The server starts without those settings too, but then there's nobody to let people in. `stet run --watch` and the tests need Node 22.15 or later.

Managers can write on the sheet for people who have no phone, and print it. Any manager can demote or disable another. A manager who puts herself on duty and covers a stall can read its note, as any volunteer who covers it can.

## What's proved and what's tested
Run `stet prove --thorough`, and then `stet test --thorough --scripts`.

| Rule | How it's held |
|-|-|
| Nobody is at two stalls at once | Proved of every slot, and so is that a day's hours are cut into slots that don't overlap. That two sheets don't overlap is checked on every change |
| Whoever is covering is on duty, and if anyone is on duty, someone is at the tent | Proved of every slot |
| A slot takes one request fewer than it has volunteers, and none once it has ended | Proved of the function that adds a request |
| Of two claims, exactly one gets the request | It's proved that a slot refuses a claim on a covered request, and that it accepts a fair one unless it has more requests than places. That no claim replaces another is checked on every change. Races are tested |
| A withdrawal keeps the request's place | Proved of the function that reopens a request. That a withdrawal picks the right one is only tested |
| Second breaks wait for every first one | Proved for asking and for claiming, and checked on every change, which covers moving. Marking the right break as the first is only tested |
| Only cleared volunteers sell | Checked on every change to a sheet or a person. That only a manager clears people or lets them in is proved for every mutation |
| A note is seen only by its farmer and whoever is covering | Proved of the only function that can open a note. That the queries pass it the real user and time is only tested, in part by comparing all that others are sent with a note and without one |
| Only a farmer writes her note | Proved for every mutation, apart from one that adds or removes the note's sheet |
| Only a manager writes on a sheet for someone else | Checked on every change |

Everything else is only tested, including who may see a sheet, who goes on standby, time zones, and all that the page shows.

## The code
- src/model/ has the rules of a sheet, as plain values. Start at slot.stet, and then sheet.stet.
- src/state.stet has the tables and what every change is checked for, and src/access.stet says who may do what. Most other files in src/ export what the page calls.
- site/src/ is the page, and its main screen is in sheet_screens.stet.

The page uses Stet's look, icons, dialogs, menus and toasts, and extra/data_table for People and Market days. The sheet itself isn't a data table, since it's a paper form with a blank line in every slot, and sorting or filtering it would hide who is ahead in line.

## Putting it online
For a hosting service, run `stet release --verify --target x86_64-linux-gnu` and then `stet deploy docker`, which adds a Dockerfile and out/backup. Ship everything in out/, and give it these settings. `stet doc DEPLOY BACKUPS` has the rest.
- HOST=0.0.0.0 serves other machines, and PORT is 8080 by default. HOSTS lists the names that people call it by, separated by commas, such as notes.example.com or a router's nas.lan or nas.fritz.box. The server refuses any other, apart from an address or a local name such as localhost.
- STET_BEHIND_PROXY=https says that a proxy in front of it handles TLS. With no proxy, as on a local network, set it to `none`. Passwords and cookies then travel unencrypted.
- DATA is the folder that it saves in, which has to be on a disk that lasts. After the first start, set DATA_THERE=1, so that it won't start empty if that disk is missing. Back it up with `out/backup --from FOLDER --to NEW_FOLDER`, and never with cp.
- ADMIN_EMAIL and ADMIN_PASSWORD add a manager. Use an address that's yours, since its mail can reset the password. If no manager can sign in, a new address adds another.
- SMTP is the mail relay's HOST:PORT, and SMTP_LOGIN is user:password@HOST if it needs a login. MAIL_FROM is the sender's address, and SITE_URL is where a mail's links lead.
