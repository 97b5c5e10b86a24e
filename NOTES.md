# Notes

## Open questions about the spec
None.

## Rules that must always hold
1. Every confirmed break has one named relief, who has signed up for that time and can get there, and who works at the plaza as a relief until it begins. Getting there counts crossing every lane in between, and a drawer swap at each end of the break. No break is given a time, a lane or a relief unless that relief hasn't been withdrawn from it, and can get there from where they are, and from their last break of the shift before, on both the plaza's present times and the shift's own. If a time gets longer afterward, the break stays, and is marked as below.
2. A relief's hours begin and end at the office, so on the shift's own times, their route never has them still out when their hours end.
3. No more collectors are away at once than a cap allows.
4. A lane has one collector, a collector has one lane, and neither has two breaks at once.
5. A break has its kind's length, starts on a five-minute mark and ends within its shift. Until it begins, it's in its collector's lane.
6. Once the drawer swap has begun, a break can't be moved or given back. Only a supervisor can cancel it, as when it never happened.
7. A sheet can't be changed once its shift has ended.
8. If two people claim the last opening, one gets it, and the other keeps whatever they already held.
9. A press claims or moves only the break and time that the person had in front of them.
10. Nobody sees a sheet without signing in, and nobody sees or does more than the table below gives their role.
11. A relief can't withdraw from promised cover until the supervisor reassigns it. While a break is theirs, only they or a supervisor can make or drop a request to hand it over.
12. A reassignment changes who covers that one break, and nothing else about any break.
13. Disabling a relief leaves each of their coming breaks either covered by someone who can get there, or canceled with its collector told. No other break changes.
14. A fill adds exactly the breaks that were shown, or none, and changes no other break. Each obeys every rule of a claim by hand, and keeps the gap from its collector's other breaks.
15. A takeover by a stand-in is saved whole or not at all. It cancels no break, changes no break's time or lane, and leaves every other relief's breaks and hours alone.
16. Inviting someone again changes no role, lane, hours or break.

### Who may do what
| Role | Sees | Does |
|-|-|-|
| Collector | Every sheet, and the plaza | Takes or leaves their own lane, and claims, moves and gives back their own breaks |
| Relief | The same | Signs up for their own hours, withdraws those that aren't promised, and asks to hand over a break of theirs |
| Supervisor | Also the list of people with their email addresses, who is short of breaks, and plans | Sets caps, reassigns cover, names stand-ins, fills a sheet, does all of the above for anyone, and invites and manages collectors and reliefs |
| Admin | The same | Whatever a supervisor does. Also changes the plaza, including its windows and the gap, and appoints supervisors and admins |

## Other rules

### Breaks
- Morning is 06:00 to 14:00, afternoon is 14:00 to 22:00, and night is 22:00 to 06:00, by the plaza's clock. Each has its own sheet.
- Breaks are claimed up to 14 days ahead.
- A collector counts as away from the start of a break to its end. They're still in the booth during the drawer swaps.
- When every time is closed, the page says "No time is open for this break.", or "No other time" for a move, and points to the list that says why each is.
- The page begins on a collector's first unclaimed break. Once a time is selected, even by its own suggestion, it stays on that break whatever happens to their others. If that break is claimed, moved or given back elsewhere, or begins, it says so, and has no button to claim or move until a break is picked again.
- Coming breaks follow a collector to a new lane, with the same relief where possible. If one can't be covered there, the move is refused. Leaving a lane gives them back.

### Reliefs and their hours
- The sheet picks the relief for whom a break adds the least walking. A tie goes to the one who has fewer breaks to cover.
- A relief who is between breaks right now could be anywhere, so a new break has to leave them time to walk from the farthest point of the plaza. That includes a gap in their hours. Only before their first hours of the shift are they taken to be at the office.
- Between breaks, a relief's page says when to leave their last booth, and when to leave the office in case they've gone back. The walking totals and the highlighted times assume that they waited at that booth.
- A relief who withdraws between breaks may end their hours at once, if the route on the sheet has them back at the office by then. That's so even if they had stayed out for a break that was then canceled or reassigned.
- A relief who withdraws, is taken over or leaves during a break keeps the hours to finish it and walk back, which are marked as *withdrawn*. No other break may use those, even for the walk from the office or back, unless they're signed up again. If the break is canceled they end at once, unless the walk to a later break now needs them.
- A relief who wants out of a break asks to hand it over. It stays theirs until a supervisor reassigns or cancels it, and the supervisor may decline. If the break moves to another time or lane and is still theirs, the request stands.
- Until a relief who has handed a break over withdraws from those hours, the sheet picks them as it would anyone. So a collector who moves that break can undo the reassignment. Both reliefs are told.

### Caps
- A shift has up to eight caps. Where they overlap, the lowest applies.
- A cap that's lower than what's already confirmed is refused, and the supervisor is told when. They move or cancel a break first.
- A supervisor can make one sheet's caps the usual ones for that shift on weekdays, or on weekends. Sheets that haven't ended take them, unless they have caps of their own or too many breaks already. The supervisor is told of the latter, and those are tried again the next time.
- Usual caps keep their times on a night when the clocks change. One that covers part of a repeated hour runs from the first of those times to the last.

### History and notices
- Everyone can read a sheet's latest 40 changes, and who made each. Old sheets and their history are never deleted. If a supervisor changes your lane, hours or break, or if cover of yours is moved, reassigned or canceled, a notice stays on your sheet until you dismiss it or that shift ends.
- Notices are shown newest first, a few at a time, and each is shown whole. Buttons count the older and newer ones and turn to them, and a new notice turns back to the first. "Got it" dismisses just those that are showing.

### People
- Any admin can demote or disable another.
- Inviting someone again before they've accepted sends a new link and sets their name. They keep their role, whatever the form has, and the page says which it is. Roles change through the menu, which asks first. A supervisor who sends the role of supervisor or admin is refused, even when inviting someone again.
- Someone who is disabled or given another role is taken off every sheet that hasn't ended. A new role, or withdrawing an invitation, is refused while they have promised cover.
- Disabling a relief works at once, and counts as the supervisor reassigning their cover. Each of their breaks that hasn't begun, earliest first, keeps its time and lane, and goes to the relief whom the sheet would pick. If nobody can cover it, it's canceled. Its collector gets a notice either way, and so does a new relief. A break that has begun stays theirs, and enabling them gives nothing back.
- The question before disabling a relief says how many breaks they have to come. The supervisor then gets a notice of each that was canceled, which the People screen shows too.

### The plaza
- A new layout applies to every sheet that hasn't ended, and is refused if it would strand a break or remove a lane that's in use. The shift that's under way keeps its old layout instead. It also does if the new one would leave a relief too little time from where they may be right now, remove a lane while a relief is on duty, or change whether a break has begun or is over.
- Changing the plaza's time zone keeps the breaks, hours and caps on the sheets that haven't ended at the same times on the clock. It's refused if a night's change of the clocks would move any of them, or if it would bring back a break whose relief has left or whose collector has left that lane.
- "Begun" and "ended" follow a new time zone at once. So a shift may reopen, a break that was over may be coming again, or one may suddenly be close.
- When the clocks go back, a time that comes twice is marked the second time, as in "01:15 (2nd)".

### Windows, the gap and highlights
- Each kind of break has a *window* for its start, ends included, in time elapsed since the shift began. A plaza begins with Rest 1 from 1:00 to 3:00, the meal from 3:00 to 5:00, and Rest 2 from 5:15 to 7:15. The *gap*, from the end of one of a collector's breaks to the start of their next, begins at 45 minutes.
- An admin changes them on the Plaza screen, in five-minute steps. A window lies within eight hours and can't run backward, and the gap is 0 to 120. They're saved apart from the layout, apply to every sheet at once, and alter no break.
- They close no time. Whoever selects an open time outside the window or inside the gap is told so, and can still claim it. The selected time never changes by itself, so if a better spread is open, a link beside it leads to the suggestion. The grid shows the window of the break that's being picked.
- The highlights are the least walking among the open times that are in the window and keep the gap. If there are none, the page says so, and uses those that keep the gap, or failing that all open times.
- The suggestion is the highlighted time nearest the window's middle, and the earlier on a tie.
- A break that's being moved needn't keep the gap from itself. Its present time can be highlighted, but is never suggested. If that's the only highlight, the suggestion is the one that would be made without it.
- On an open sheet, the supervisor sees "Short of breaks": each collector in a lane who has an unclaimed break, or a stretch of over four hours without one, counting from the shift's start and to its end. It gives their lane, what's unclaimed and their longest stretch, longest first and then by lane.

### Filling a sheet
- On any open sheet, "Fill the sheet" shows a plan for the unclaimed breaks of everyone in a lane: each one's time, lane and relief, which are outside their windows, and which are left out. Nothing is saved or held until it's confirmed. With nothing to add, it says so.
- When there isn't room for all, meals come first, then one rest for everyone, then second rests. Either rest counts as someone's one, and so does a rest that they've claimed.
- A break is put far from its window rather than left out. So with one relief for ten lanes, everyone gets a meal, and the first is at 06:05.
- On the finished sheet, no break that was left out has an open time that keeps the gap, and no added break has one nearer its window.
- A plan then prefers fewer breaks outside their windows, fewer collectors who go over four hours, fewer minutes outside the windows, a short longest stretch for each collector, and little walking, in that order. It's the best that a search of fixed length finds, and may not be the best there is. With 30 lanes and 12 reliefs, it appears within two seconds.
- On a phone, each break of a plan takes two lines, and a name that doesn't fit is cut short.
- If on confirming any of its breaks can no longer be added as shown, with that time, lane and relief and the present gap, nothing is saved. The supervisor is told, and shown a fresh plan. Other changes since it was made, such as a new collector or window, don't stop it.
- A fill is one line in the latest changes. Each collector and relief concerned gets one notice, with their new times.

### Stand-ins
- On any open sheet, a supervisor can press "Stand-in" for a relief who has hours still to come. Those that a relief only needs to finish a break and walk back don't count, since they can't give them up.
- The supervisor picks any other relief who works at the plaza, on that sheet or not, and is told how many breaks will pass, or why that relief can't take them all. Confirming makes a *takeover*, which goes by the sheet as it then is.
- The stand-in is signed up for the relief's hours from the present minute on, besides any of their own.
- Each of the relief's breaks that hasn't begun passes to the stand-in, at the same time and in the same lane, and any request to hand it over ends. That counts as reassigning it, so a stand-in whose hours have begun could be anywhere on the plaza, even if they've only just been signed up.
- A takeover is refused if the stand-in can't make one of the breaks, and the first such break is named. The supervisor picks someone else, or first reassigns, moves or cancels that break. Once it has begun it no longer stands in the way, but stays with the relief who is leaving, and the refusal says so.
- The relief is withdrawn from the rest of their hours on that sheet. If they're in a break or walking back from one, they keep enough to reach the office.
- A takeover is one line in the latest changes. Both reliefs, and each collector whose break passed, get one notice with the times.

### When a walk gets longer during a shift
- If the shift that's under way keeps its old layout, each crossing, and the drawer swap, counts at the longer of that shift's time and the plaza's present one. Those are the *slower times*. The grid's crossings, the routes and the walking totals show them until the shift ends. A break still begins and ends by the shift's own.
- A new break has to fit the slower times both for getting to it, and for going on to the relief's next break or the office. Two other breaks that don't fit each other never stand in the way.
- Getting to it counts from the last of its relief's breaks that has begun, and from each one in between. If they have none left before it, it counts from the farthest point of the plaza, as above.
- At a new time or in a new lane, a break also has to leave room for the slower swaps of the others in that lane, and of its collector's.
- A relief can't cut their hours so that the walk to a coming break, or on from it, no longer fits the slower times if it did. One who withdraws during a break ends their hours by the shift's own times.
- A relief can't leave the office until they can be back there from the shift before, on that shift's slower times. That counts from the last of their breaks on it that has begun, and from each one after that, so a far stop counts until their next break has begun.
- A new break has to leave them time to walk from the office after that, even if an earlier break of theirs has begun. A time that's closed for this says when they can be back, if they're the only relief on duty.
- The slower times follow the plaza even after the shift before has ended. So a crossing that grows just after a relief has got back still counts against them.
- A relief is told when to set out by the slower times. If that would be before they're free, or back from the shift before, they're told to leave once they are, and when they'll get there.
- Nobody is told when a longer crossing means that a relief can't get back to the office within their hours. Only the route on the grid shows it, unless that makes them late for a break on the next shift.

### "Relief may be late"
- A coming break has this mark for as long as its relief can't get there on the slower times: from their previous stop, from the office as those hours begin, or from the office once they're back from the shift before. Everyone sees the mark, and the supervisor sees those breaks listed together.
- Within a shift, it looks only at that one walk. So a break isn't marked because its relief can't reach the one before it at all, though no new break is confirmed in that position.
- Nor is it marked when a crossing grows after its relief would have had to set out. They're taken to be on their way, and a break that's claimed for just after it relies on that too.
- On saving the plaza, the admin is told if this shift keeps its layout, and how many breaks are marked, counting any on the next shift.
