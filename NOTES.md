# Notes

## Open questions
The brief doesn't settle these. Each says what the app does until the owner decides.

- **Should second breaks make room for a farmer who finds every slot full?** They don't. She can't ask, so she doesn't count as having asked, and even uncovered second breaks keep their places. Instead, her first could take the place of one.
- **Should a covered second break give way to a first one on standby in its slot?** It doesn't, so one farmer can have two breaks while another has none. Instead, the second could reopen.
- **Should a farmer always be able to tell who could have read her note?** She can't. Any volunteer can claim her break, read it and withdraw, and their crossed-out name goes if the request is canceled. So a manager can cover it, read it, cancel it and ask for it again, with no trace on the sheet. Instead, a note could open only near the break, or list its readers.
- **Should canceling a first break let her second pass others?** It does, since that becomes her first and goes by when it was asked for. In a slot that's short of volunteers, that can put a later first break on standby. Instead, it could join the back of the first breaks.
- **Has a farmer had her first break if her second came earlier in the day?** No. If the later one reopens, it holds up second breaks and can be claimed while they're closed. Instead, any break that she has had could count as her first.
- **Can a missed request be canceled once its sheet has closed?** The page doesn't offer that, but the server lets her or a manager do it. Instead, it could refuse, and keep the record.
- **Does a first break that passed with nobody covering it still hold up second breaks?** Yes, since that farmer still hasn't had one. She or a manager can move it to a later slot, or cancel it.
- **What happens to second breaks when a first one reopens, or a late farmer asks for hers?** Those that are covered stay covered. No other can be asked for, moved or claimed until every first break is covered again.
- **May a volunteer leave when that would empty the tent?** Yes, since people fall ill whatever a sheet says. The covered break that's last in that slot's line reopens, which frees its volunteer for the tent.
- **Can a withdrawal put a request on standby?** Only a second break, when a first one is on standby in its slot. That one gets the place, since otherwise neither could be claimed.
- **Who counts as a solo seller?** Every farmer whom a manager has let in.
- **Is there a third break?** No. A farmer gets two at most on one sheet.

## Rules that always hold
### Who may see and do what
- A **visitor** can join and sign in. A **newcomer** sees nothing of the market until a manager lets them in.
- A **farmer** sees the sheets. She asks for, changes and cancels her own breaks, and writes her own note.
- A **volunteer** sees the sheets. They set their own shift, put their own name against a request, and withdraw it.
- A **manager** sees the sheets, adds and removes market days, lets people in, and clears volunteers to handle money. They can write on a sheet for any farmer or volunteer, under the same rules. They can't read or write a farmer's note for her.
- Only managers see email addresses.

### The sheet
1. Nobody is ever booked at two stalls at once.
2. If two people claim the same request, exactly one gets it.
3. A volunteer only covers a stall while they're on duty.
4. One volunteer always stays at the information tent.
5. A slot takes one request fewer than it has volunteers on duty.
6. Only a volunteer whom a manager has cleared to handle money takes a selling request.
7. Second breaks open only once every farmer who asked has a first one covered.
8. A volunteer's withdrawal reopens the request, which keeps its slot and stays ahead of those on standby, unless it's a second break and they're first ones.
9. A farmer's note is seen only by her and by whoever is covering her stall.
10. Nothing is asked for or claimed in a slot that has ended.
11. A farmer who has asked has exactly one first break on a sheet, and two breaks at most.
12. Until a sheet closes, every uncovered request on it is a farmer's.

## Other rules that a user would notice
- A market day has slots of 10, 15, 20 or 30 minutes, and minutes left over at closing aren't offered. Its times are in the time zone of the device that added it.
- Two market days can't overlap, and one can't run past midnight or through a change of the clocks. To change its hours, remove it and add it again.
- A slot that's under way can still be asked for and claimed.
- A farmer's first break is the one that she asked for first, even if her second is earlier in the day. If she cancels the first, the second becomes her first.
- A slot's line has first breaks ahead of second ones, each in the order that they were asked for. A request that would go on standby when its volunteer comes off it goes to the front of the first breaks, or of the second ones. That doesn't apply if they go off duty, since the slot then loses a place.
- If volunteers leave and a slot has more requests than places, the uncovered ones at the back of its line go on standby. They can't be claimed until there's room.
- A farmer can ask for selling when nobody on duty is cleared for it, but she's warned.
- Moving a break takes its volunteer off it. So does changing it to selling, if they aren't cleared.
- Once a covered break has begun, it can't be changed or canceled. Once it has ended, only a manager can take the volunteer's name off, as when nobody came.
- The name of a volunteer who has come off a request stays on that request, crossed out, so the farmer knows who could have read her note.
- A farmer has one note for each market day. A volunteer can read it from when they claim her break until it ends or they come off it.
- A change of shift leaves the slots that have ended as they were.
- A volunteer who loses their clearance comes off their selling breaks that haven't ended. Someone who stops being a volunteer comes off duty, and someone who stops being a farmer loses her breaks, apart from one that has begun, which she keeps for as long as it's covered. Disabling an account does the same. None of that touches a sheet that has closed.
- A volunteer has one shift on a sheet, with no gaps in what's still to come.
- If someone else changes a shift, a break, a note or a person while its form is being filled in, the save is stopped and says so.
- The first screen shows the sheet that's open or is next, or else the last one. A slot that nobody asked for drops off the sheet once it has ended.
- Nobody is mailed or texted about a break. An open screen follows the sheet as it changes.
- Someone whom a manager adds with no email is on paper only. They can't sign in, so they have no note.
- An address belongs to one person. Adding someone at one that's already invited is refused, and the invited person's menu sends a new link.
- The sample market is on the coming Saturday. Removing its day removes its made-up people too.
