# Notes

## Open questions about the spec
- **Who is "the builder" who sets the layout and crossing times?** We took it both ways. The app comes with a ten-lane plaza, and an admin can change it on the Plaza screen.
- **How many breaks does a collector get?** The spec doesn't say. Each gets two 15-minute rests and a 30-minute meal in a shift, in any order.
- **What are the shifts?** Morning is 06:00 to 14:00, afternoon is 14:00 to 22:00, and night is 22:00 to 06:00, by the plaza's clock. Each has its own sheet.
- **What if a new cap is lower than what's already confirmed?** The cap is refused, and the supervisor is told when. They move or cancel a break first, so no break disappears unnoticed.
- **Should a new time zone be able to reopen a shift?** We took it as putting a wrong clock right, so "begun" and "ended" follow the new zone at once. A shift may reopen, a break that was over may be coming again, or one may suddenly be close. Refusing all of that could leave a busy plaza on the wrong clock for good.
- **Must a relief who withdraws between breaks stay on until they're back at the office?** We don't know where they are, so their hours may end at once if the route on the sheet has them back by then. Someone who had stayed out for a break that was then canceled or reassigned may still have to walk back. So rule 2 is about the route on the sheet.
- **Should a longer crossing reach the shift that's under way, even if a break doesn't fit it?** One break is enough to keep the old layout, even one that's over, and new breaks are then confirmed on the old times. If the tunnel goes from 4 minutes to 15, a relief can be 11 minutes late until the shift ends. Only the grid's key says so. The alternative is to use the new times for new breaks, and flag the ones that no longer fit.
- **Should a supervisor be able to lock out a relief who has promised cover?** Disabling them is refused until each of their breaks in the next 14 days is reassigned or canceled. Meanwhile they can still sign in, and be given more. The alternative is to cancel those breaks and tell the collectors.
- **Should a relief who has handed a break over be kept from getting it back?** Until they withdraw from those hours, the sheet picks them as it would anyone. So a collector who moves the break by five minutes can undo a reassignment. Both reliefs are told.
- **Should the walking count a trip back to the office?** The route joins each stop to the one before, even if the relief has gone back since. Their page gives both times to set out, but the totals and the highlighted times assume that they waited.

## Rules that must always hold
1. Every confirmed break has one named relief, who has signed up for that time and can get there. That counts crossing every lane in between, and a drawer swap at each end of the break. It holds from where they are when it's confirmed, and until it begins they still work at the plaza as a relief.
2. A relief's hours begin and end at the office, so they're never still out when their hours end.
3. No more collectors are away at once than a cap allows.
4. A lane has one collector, a collector has one lane, and neither has two breaks at once.
5. If two people claim the last opening, one gets it, and the other keeps whatever they already held.
6. Collectors change only their own breaks and their own lane. Reliefs change only their own hours.
7. A relief can't withdraw from promised cover until the supervisor reassigns it. While a break is theirs, only they or a supervisor can make or drop a request to hand it over.
8. Only a supervisor sets caps, reassigns cover or acts for someone else. Only an admin changes the plaza.
9. Once the drawer swap has begun, a break can't be moved or given back. Only a supervisor can cancel it, as when it never happened.
10. Nobody sees a sheet without signing in, and only supervisors and admins see email addresses.
11. A break has its kind's length, starts on a five-minute mark and ends within its shift. Until it begins, it's in its collector's lane.
12. A reassignment changes who covers that one break, and nothing else about any break.
13. A sheet can't be changed once its shift has ended.

### Who may do what
| Role | Sees | Does |
|-|-|-|
| Collector | Every sheet, and the plaza | Takes a lane, and claims, moves and gives back their own breaks |
| Relief | The same | Signs up for hours, withdraws those that aren't promised, and asks to hand over a break |
| Supervisor | Also the list of people | Sets caps, reassigns cover, does all of the above for anyone, and invites and manages collectors and reliefs |
| Admin | The same | Whatever a supervisor does. Also changes the plaza, and appoints supervisors and admins |

## Other rules
- Nobody joins by themselves. A supervisor or an admin invites them.
- Breaks are claimed up to 14 days ahead.
- The sheet picks the relief for whom a break adds the least walking. A tie goes to the one who has fewer breaks to cover.
- A relief who is between breaks right now could be anywhere, so a new break has to leave them time to walk from the farthest point of the plaza. That includes a gap in their hours. Only before their first hours of the shift are they taken to be at the office.
- Between breaks, a relief's page says when to leave their last booth, and when to leave the office in case they've gone back.
- Coming breaks follow a collector to a new lane, with the same relief where possible. If one can't be covered there, the move is refused. Leaving a lane gives them back.
- A relief who wants out of a break asks to hand it over. It stays theirs until a supervisor reassigns or cancels it, and the supervisor may decline. If the break moves to another time or lane and is still theirs, the request stands.
- A shift has up to eight caps. Where they overlap, the lowest applies.
- A supervisor can make one sheet's caps the usual ones for that shift on weekdays, or on weekends. Sheets that haven't ended take them, unless they have caps of their own or too many breaks already. The supervisor is told of the latter, and those are tried again the next time.
- Usual caps keep their times on a night when the clocks change. One that covers part of a repeated hour runs from the first of those times to the last.
- Everyone can read a sheet's latest 40 changes, and who made each. Old sheets and their history are never deleted. If a supervisor changes your lane, hours or break, or if cover of yours is moved, reassigned or canceled, a notice stays on your sheet until you dismiss it or that shift ends.
- Someone who is disabled or given another role is taken off every sheet that hasn't ended. That's refused while they have promised cover.
- A new layout applies to every sheet that hasn't ended, and is refused if it would strand a break or remove a lane that's in use. The shift that's under way keeps its old layout instead. It also does if the new one would leave a relief too little time from where they may be right now, remove a lane while a relief is on duty, or change whether a break has begun or is over.
- The plaza is on UTC until an admin sets its time zone. Changing that keeps the breaks, hours and caps on the sheets that haven't ended at the same times on the clock. It's refused if a night's change of the clocks would move any of them, or if it would bring back a break whose relief has left or whose collector has left that lane.
- When the clocks go back, a time that comes twice is marked the second time, as in "01:15 (2nd)".
- A collector counts as away from the start of a break to its end. They're still in the booth during the drawer swaps.
