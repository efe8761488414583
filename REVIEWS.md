# Reviews

Bugs 1 to 4 below have been fixed, and "Take back the invitation" now asks first. On the other questions, the owner has kept what the program did.

## 2027-01-08, of f7577cd
Two bugs were found. Neither loses data or shows a note to the wrong person.

### What was tried
- **On the built server:** 47,000 random writes, valid or not, from six callers at once, by a manager and twelve members, on a sheet that was under way. None got a 500, nobody was at two stalls, and the tent was never empty. Afterwards each note went only to those who may read it, and the sheet was the same after `kill -9`. Also a stranger, repeated invitations, a changed ADMIN_EMAIL, odd names and notes, old names of time zones, clock changes and the year 9999. With all 1,368 places of a sheet filled, no call took over 60 ms.
- **Through the page:** "Keep Wes" with a lost, late or repeated call, offline, with a double click, and with the break moved, changed, dropped or begun under the open form. Also withdrawing as the break moves, shift and person forms that were overtaken, a note on screen as its break moves and ends, a phone's width, and random clicks.

The cases below use the ticket's market: 10:00 to 12:00 in 20-minute slots, at 9:00, with everyone on duty all day and only Val cleared. Ned is a fourth volunteer. All requests are for watching unless they say otherwise.

### Bug 1: a second break that becomes a first can pass an earlier first break, and cost it its cover
1. Val covers Gus's first break at 10:00, Hal's at 10:20, and Fay's at 11:00.
2. Gus and then Hal ask for second breaks at 11:00, and Wes covers Hal's.
3. Ned goes off duty, which puts Gus's second on standby.
4. Wes withdraws from Hal's second break, and claims it again.
5. Hal cancels his 10:20 break, so the one at 11:00 is now his first.
6. Zoe, who is alone at the tent at 11:00, cuts her shift to end at 11:00.

**Right answer:** Fay keeps Val, and Hal goes on standby. She asked for 11:00 before he did, and NOTES.md says that a second break which becomes the first "goes by when it was asked for", and can put only "a later first break" on standby. Step 4 can take Hal to the front of the second breaks, and no further. Without step 4, the program gives this answer.

**What it did:** Fay lost Val and went on standby, and Hal kept Wes.

The cancellation can also do it at once. In step 4, have Wes withdraw and not claim again, and have Val cut her shift to end at 11:00. Fay's break is then open, with the slot's one place. When Hal cancels, it goes on standby and his is open. A claim on hers is refused, and she's told that "too few volunteers are on duty".

### Bug 2: a move crosses out a volunteer who has just signed up, with no box, warning or refusal
1. Fay has an open first break at 10:20. She presses Change and picks 10:40. There's no box, as nobody is on it.
2. She presses "Put it on the sheet", and the request takes two seconds to arrive (`tab.set_network(:late_request(2s))`). Meanwhile Wes claims the break, or Meg saves a plan that covers it.

**Right answer:** the save is stopped, and she still has Wes at 10:20. NOTES.md says that if someone else changes a break while its form is being filled in, "the save is stopped and says so". Had the claim reached her screen first, she'd have had "Keep Wes", ticked.

**What it did:** it saved the move. Her break was open at 10:40 with Wes crossed out, and second breaks were closed again for everyone.

The same happens if she has unticked "Keep Wes", and Zoe replaces him while the save is on its way. Zoe is crossed out, though the warning named only Wes.

### For the owner to decide
Each of these was seen, and may be what's wanted.
- **Should a volunteer be told that he has been moved?** At 10:19, Fay can move Wes from 11:40 to 10:20. A minute later the sheet has him at her stall, and she can no longer change or cancel the break. He learns of it only by looking, or from the manager if he's on paper.
- **Should a farmer be able to keep the only seller, in a slot where another stall needs one?** Gus has an open first break for selling at 10:40. Fay moves her watching break there and keeps Val. Nobody can then claim his, and nobody is warned. A manager's plan can swap Val.
- **Should a save stop when the "Keep Wes" box has gone?** If Wes withdraws while Fay's form is open, the box disappears with no message, and her save moves the break uncovered.
- **Should a first break hold up the others when its farmer has already had her second?** Fay can keep Wes and move her first break to after her second. If he withdraws once she has had the second, second breaks close for everyone.
- **Should "Could have read it" keep the names that people had then?** A manager who renames Wes to "Zoe" makes Fay's list say "Zoe", so a manager can disguise a reader, including herself.

A name of 59 characters with no space runs off the edge of the "Keep" box on a phone. The form still works.

## 2027-01-08, a second look, of 5f17f91
Two more bugs were found, both in the shift form. The code hasn't changed since the review above, so its bugs and questions still stand.

### What was tried
- **In Chromium, against the built server:** printing, a plan of 1,100 changes, double clicks on lists that shift, Back after signing out, an invitation's link, and devices in other time zones and languages. Also typing a note as the network drops, the session ends or the first screen changes to another sheet.
- **Accounts:** two managers demoting each other at once, 200 times. Also joining at an invited address, the link of an invitation that was disabled, and repeating another person's call with its key.
- **Saved data:** upgrading from three earlier releases with a form still open, a journal that was cut short or damaged, a missing or linked folder, a second server on the same data, and 260 sheets of 30 breaks each. Nothing was lost without warning, and no call that was timed took over 60 ms.
- **In scenes:** 40 random days of 400 steps, on two back-to-back sheets, from before opening until both had closed. People changed jobs or were disabled, and the sample came and went. No step broke a rule that's checked on every change, and each note went only to those who may read it. Also the shift form, overtaken before its first edit, after it, and during its save.
- **Not tried:** `out/backup`, since `stet deploy docker` needs a tool that wasn't installed.

The cases use the same market as above, without Ned.

### Bug 3: saving a shift puts a volunteer who has just gone home back on duty, with no warning
1. Meg presses Shift beside Wes. The form shows 10:00 am to 12:00 pm.
2. Before she changes anything, Wes presses "Go off duty" on his own phone. Her form still shows 10:00 am to 12:00 pm, and has no message. All that changes in it is that its "Go off duty" button goes.
3. She sets Until to 11:40 am, and presses "Save the shift".

**Right answer:** the save is stopped and says so, and Wes stays off duty. NOTES.md says that of a shift that someone else changes while its form is being filled in. It's what happens if she sets Until just before he goes.

**What it did:** it saved, and Wes was on duty from 10:00 to 11:40. Each of those slots offered a break too many, and "Fill the sheet" then put him on Fay's stall.

It also happens if she saves with no edit, or if the form is Wes's and it's Meg who takes him off duty. At 10:45 it happens too, though From then changes to 10:40 am.

### Bug 4: the shift form gives a slot's number in place of a time
At 10:45, Meg opens Wes's shift and sets Until to 11:40 am. Wes then goes off duty, and she saves.

**Right answer:** the save is stopped, and she's told that Until has changed to "10:40 am". That's how it names a time that's still to come.

**What it did:** it stopped the save, but said "This changed to “2” while you were editing.", beside "Keep mine" and "Use theirs". Nothing says that he has gone home.

### For the owner to decide
Each of these was seen, and may be what's wanted.
- **Should someone on paper be able to get an account?** Adding them again with an email, under the same name, makes a second person with no warning. With Wes on duty both ways, a plan put "Wes" at two stalls at 10:20.
- **Should "Take back the invitation" ask first?** It's the only way to withdraw a mistyped address. With one press, it took Ivy off the roster and removed her break, which Wes was covering. Disabling an account asks first, and NOTES.md doesn't mention this.
- **Should the "Handles money" switch ask first?** One press takes Val off her selling breaks, and switching it back doesn't put her back.
- **Should a second break keep the only seller from a first one?** Val sells for Fay's second break at 11:00, and Gus then asks for his first, for selling at 11:00. Nobody can claim his, and a plan that may not move it leaves it uncovered.
- **Should the sample market take over everyone's first screen?** If the next real market is on Sunday, loading the sample gives Fay its Saturday sheet, with "Ask for a break". Only the title and date say that it isn't hers.
