# Notes

SPEC.md is the owner's brief, and README.md has the limits that a manager has to know. This has the rules that must always hold, and then the others that neither of those gives. There are no open questions.

## Rules that always hold
### Who may see and do what
- A **visitor** can join and sign in. A **newcomer** sees nothing of the market until a manager lets them in. Everyone who has been let in sees the sheets.
- A **farmer** asks for, changes and cancels her own breaks, and writes her own note. Keeping her volunteer when she moves a break is the only way that she puts a volunteer's name in a slot.
- A **volunteer** sets their own shift, puts their own name against a request, and withdraws it.
- A **manager** adds and removes market days, lets people in, and clears volunteers to handle money. They can write on a sheet for any farmer or volunteer, under the same rules, but can't read or write a farmer's note for her. Only managers see email addresses, or can see or save a plan to fill a sheet.
- A farmer's note is seen only by her and by whoever is covering her stall. Everyone else who could have read it, since lists have been kept, is on her list, which only she is sent.

### The sheet
1. Nobody is ever booked at two stalls at once.
2. If two people claim the same request, exactly one gets it. A swap is the only way that one name ever replaces another.
3. A volunteer only covers a stall while they're on duty, and only sells if a manager has cleared them to handle money.
4. One volunteer always stays at the information tent, so a slot has one place fewer than it has volunteers on duty. Once those are taken, it only takes a first break, on a full sheet, in a second one's place.
5. Nothing is asked for or claimed in a slot that has ended.
6. A farmer who has asked has exactly one first break on a sheet, and two breaks at most.
7. Second breaks open only once every farmer who asked has a first one covered, so filling gives cover to an uncovered second break only if it leaves every first one covered. One that's already covered can change hands in a swap meanwhile.
8. No change puts a first break on standby, in a slot that hasn't begun, while a second break there stays covered. A sheet that an earlier release saved that way may stay so.
9. A first break never loses its volunteer or its place because another farmer asks or moves. A swap in a manager's plan can give it another volunteer.
10. A second break that becomes a first goes by when it was asked for, even if a withdrawal had put it at the front of the second breaks. A line that an earlier release saved may keep its order.
11. A volunteer's withdrawal reopens the request, and changes no other farmer's. It keeps its slot and stays ahead of those on standby, unless it's a second break and they're first ones.
12. Until a sheet closes, every uncovered request on it is a farmer's. After that it keeps its requests, even from a manager, who can only take off the name of a volunteer who never came.
13. Changing a break never takes off it a volunteer whom the form hadn't shown there.
14. Only the volunteer who is on that very break when a move is saved can be kept. The move then leaves the break at its new time with that volunteer, or changes nothing.
15. A form that was open when a volunteer went off duty never puts him back without first saying that he left.
16. Filling never costs a covered break its cover or its time, and never changes who is at a stall in a slot that has begun.
17. Looking at a plan changes nothing, and opens no note to anyone. What's saved is exactly the plan that the manager saw, and filling again at once, with the same box, finds nothing to do.

## Other rules that a user would notice
### Days and people
- A market day has slots of 10, 15, 20 or 30 minutes, and minutes left over at closing aren't offered. Its times are in the time zone of the device that added it. It can't overlap another, or run past midnight or through a change of the clocks.
- The first screen shows the sheet that's open or is next, or else the last one. A slot that nobody asked for drops off the sheet once it has ended. On a closed sheet, a missed break says only "Nobody covered this."
- The sample market is on the coming Saturday. Removing its day removes its made-up people too.
- Every farmer whom a manager has let in counts as a solo seller.
- An address belongs to one person. Adding someone at one that's already invited is refused, and the invited person's menu sends a new link.
- Someone who stops being a volunteer comes off duty, and loses their clearance. Someone who stops being a farmer loses her breaks, apart from one that has begun, which she keeps for as long as it's covered. Disabling an account or taking back an invitation does the same, and each asks first. None of that touches a sheet that has closed.
- If someone else changes a shift, a break, a note or a person while its form is being filled in, the save is stopped and says so.

### Asking, and a slot's line
- A slot that's under way can still be asked for and claimed.
- A farmer can ask for selling when nobody on duty is cleared for it, but she's warned.
- Her first break is the one that she asked for first, even if her second is earlier in the day. If she cancels the first, the second becomes her first, which can put a later first break on standby.
- Any uncovered first break holds up second ones, even if its farmer has already had her second. A missed one does so until she or a manager moves or cancels it. Meanwhile no second break can be asked for, moved or claimed, and those that are covered stay covered unless they have to give way.
- A slot's line has first breaks ahead of second ones, each in the order that they were asked for. A request that would go on standby when its volunteer comes off it goes to the front of the first breaks, or of the second ones. That doesn't apply if they go off duty, since the slot then loses a place.
- If a slot has more requests than places, the uncovered ones at the back of its line go on standby, and can't be claimed until there's room. When a first break would land there in a slot that hasn't begun, the covered second break that's last in line gives way, and goes on standby in the same slot. Only as many give way as are needed, whatever the first break needs, and nobody is signed up automatically.
- A sheet is full while no slot that's still to begin has a free place, counting even the slot of her own second break, which she can't use. A first break may then be asked for in any such slot that has fewer first breaks than places, and one that's missed or on standby may be moved there. The page offers those slots to her, or to a manager writing for her, and warns that a second break will go on standby.
- The name of a volunteer who has come off a request, for whatever reason, stays on it, crossed out.

### Shifts
- A volunteer has one shift on a sheet, with no gaps in what's still to come. A change of shift leaves the slots that have ended as they were.
- A volunteer may leave even if that would empty the tent. The covered break that's last in that slot's line then reopens, which frees its volunteer for the tent. The warning before a shift is cut short counts every break that would lose its cover, including those that would give way.
- If a volunteer has gone off duty since his shift form was opened, or his shift has simply run out, its save is stopped with "Wes has gone off duty.", whether or not it was edited. The form keeps its times, and saving again puts him back on duty. If he's on duty again by the time of the save, it's like anyone else's change to his shift, and the form names any time by the clock, even if its slot has ended.

### Changing a break
- Once a covered break has begun, it can't be changed or canceled. Once it has ended, only a manager can take the volunteer's name off, as when nobody came.
- Moving a break takes its volunteer off it, unless they're kept. So does changing it to selling where it is, if they aren't cleared.
- A change that would take off anyone but the volunteer whom the form had on that break when it was saved says "Wes has just signed up for this break." That holds for a manager too, and any other refusal comes first. The form stays open, and shows the break as it now is. Canceling a break removes whoever is on it by then, without naming them.
- When a covered break is given another time, by its farmer or a manager, the form shows a box such as "Keep Wes", which starts ticked. Only while it's unticked does the form warn that he'll come off, or that nobody who handles money is free.
- The box follows the sheet while the form is open, so it names whoever is on the break, and goes if nobody is. Once unticked, it stays so until she ticks it or closes the form. A save keeps only the volunteer whom the box named when she pressed it.
- A break that keeps its volunteer joins its new line as any moved break does. He isn't crossed out, and can read her note until the break ends at its new time.
- Whatever would refuse the move without him refuses it first. After that, it's the first of these that fits, and the form stays open:
  1. He's no longer on the break: "That name has already come off the break."
  2. The new slot has begun: "That slot has begun, so Wes can't be kept."
  3. His shift doesn't include it: "Wes isn't on duty then."
  4. He's at another stall then: "Wes is at another stall then."
  5. It's being changed to selling, and he isn't cleared: "Wes isn't cleared to handle money."

### A farmer's note
- A farmer has one note for each market day. A volunteer can read it from when they claim her break until it ends or they come off it.
- Under her note, "Could have read it:" lists everyone who has been put against any break of hers on that sheet, once each and earliest first, whether or not she had a note then. With nobody to name, the line is absent. Nothing takes a name off it while the day is there. On a sheet from before lists were kept, it starts with the names on her requests, crossed out or not.

### Filling the sheet
- Until a sheet closes, a manager has a "Fill the sheet" button. The plan's box, "Move first breaks that can't be covered where they are", starts ticked. On a closed sheet, a plan or a save is refused with "That sheet has closed."
- A plan writes names only in slots that haven't begun. It repeats the first of these steps that can be done, until none can. Each takes the first break that it can help: earliest slot first, then selling before watching, then by the slot's line.
  1. Cover an open first break where it is.
  2. If the box is ticked, move an uncovered first break, whether open, missed or on standby, and cover it. It goes to the nearest slot where it can be covered, the earlier on a tie. That slot must have a free place, and no other break of hers. It keeps its need, and joins that line as any moved break does. A former farmer's request that an earlier release left behind isn't moved.
  3. Once every first break is covered, counting the plan so far, cover an open second break where it is.
- The cover is someone at the tent in that slot. Watching goes to someone who isn't cleared, if there is one. Of those who remain, it's whoever has the fewest stalls on this sheet, counting ended ones and the plan so far, and then the first by name. Names go as in a dictionary, whatever their capitals or accents, and two people with one name always go in the same order.
- In any step, if a selling break finds nobody cleared at the tent, there's a swap. A cleared volunteer who is watching in that slot moves over to it, and with several, it's the one whose break is last in line. Someone from the tent, chosen as above, takes over that table. That break keeps its place in line, with the old name crossed out. Its note passes to the new volunteer, who joins the farmer's list.
- The plan shows each break that would change, in order of its new time, with its old time or old volunteer if it had one. Below is each break that would stay uncovered, with the first reason that fits: its slot has begun, it's on standby, first breaks come first, or nobody who handles money is free. With no change to make, it says "Nothing more can be covered." and can't be saved.
- Saving makes all of the plan's changes at once, or none, and they're then ordinary covers. If the changes would now be different, she's told "The sheet has changed. Look at the new plan.", and is shown it. An edit that leaves them the same doesn't stop her, such as a new name, or a change to what stays uncovered.
- Unlike the sheet, a plan that's on the screen doesn't follow other people's edits. It's only worked out again when she changes the box, or her save is stopped.
