# Toll Booth Break Sheet

A shared sheet on which toll collectors claim their breaks. It offers a time only if a relief collector can walk to that lane, swap cash drawers and still make their other stops.

- **Collectors** take a lane, see the open times on a grid of lanes against time, and claim, move or give back their breaks. The highlighted times spread their breaks through the shift with the least walking, and a closed time says why.
- **Reliefs** sign up for hours, and see their route and where to be next. They can ask to hand a break over.
- **Supervisors** see who is short of breaks, and can fill the sheet in one go. They also cap how many are away during the rush, reassign cover, hand a sick relief's route to a stand-in, invite and disable people, and act for anyone who radios in.
- **Admins** also set the plaza's lanes, crossing times and time zone, the window for each break, and the gap between breaks. Any admin can demote or disable another.

NOTES.md has the rules, including those on which the spec is silent.

## Starting it
    ADMIN_EMAIL=you@example.com ADMIN_PASSWORD=a-long-password stet run --watch

Sign in at http://127.0.0.1:8081, set the time zone under Plaza, and invite collectors and reliefs under People. Nobody can join uninvited. With no mail settings, each invitation's link is printed in the terminal. To try a sheet alone, invite two people and use "Act for", which works before they've accepted.

`stet test` runs the tests, and `stet prove` the proofs. They need Node 22.15 or later. A few tests of the layout on a phone need Chromium, and `stet test --scripts` also needs Python 3.

## What's proved
Each shift has its own sheet, with its own copy of the lanes and crossing times. If an admin changes those during the shift, the sheet may keep the old ones. Reliefs then go by the longer of each old and new time, which are the *slower times*.

Of every sheet, on its own lanes and crossing times (src/sheet.stet):
- Each break has one relief, whose hours include the walk from the office, both drawer swaps and the walk back.
- Between any two of a relief's breaks, there's time to swap, cross every lane in between and swap again. So no relief is in two booths at once.
- No more collectors are away at any minute than a cap on that sheet allows.
- A lane has at most one collector, and no lane or collector has two breaks at once.
- A relief's hours never overlap each other.
- The code that keeps these rules refuses a change only if it would break one of them, and then leaves the sheet as it was. Otherwise it makes just that change.

Of every change that's saved, whoever makes it (src/state.stet):
- A break that's given a time has its kind's length, starts on a five-minute mark and ends within the shift.
- A break is claimed in its collector's lane. Until it begins, neither of them leaves that lane without the other.
- A break that's claimed, moved or reassigned leaves its relief time to get there from wherever they are. That assumes that they're at the office when their hours on that sheet first begin, and aren't already late for another break (src/lead_time.stet).
- On the slower times too, they can get to that break, and go on to their next one or the office (src/slower_rules.stet).
- What's left of their trip there and back uses no minute that's marked as withdrawn.
- If the slower times keep them out past the end of the shift before, they can get back to the office and still be there in time (src/overruns.stet).
- A break that has begun can only be canceled, and only by a supervisor or an admin.
- A sheet whose shift has ended stays as it is, and the history is never rewritten.
- Unless they're a supervisor or an admin, nobody changes a cap, or another person's lane, hours or breaks. The exception is that a relief can ask to hand over a break that they cover. So a relief can't drop promised cover or pass it on.
- While a relief has a break, only they, a supervisor or an admin can make or drop a request to hand it over.
- Only an admin changes the plaza's settings, including the windows and the gap, or a sheet's layout.

Of particular actions:
- The search for a relief finds one if, and only if, the lane and the caps have room for the break, and some relief has the hours, hasn't been withdrawn from them, and has the time to get there and go on (src/cover.stet).
- Claiming a break saves it at the time that was asked for, or changes nothing if it's refused. A reassignment keeps the break's time and lane, and gives it to the relief who was chosen. Claiming, canceling, reassigning and asking for a handover each leave every other break alone.
- Confirming "Fill the sheet" adds exactly the breaks that the page sends, each with its time, lane and relief, and changes nothing else on any sheet. If it's refused, nothing is saved. On the finished sheet, each of them obeys the same rules as a break that's claimed by hand, and keeps the gap from its collector's other breaks (src/fill_rules.stet). Making the plan is only tested, and so is that the page sends the one it showed.
- A stand-in who takes over from a relief gets each of their breaks that hasn't begun, at the same time and in the same lane, with no request to hand it over. The stand-in can get to each, and gains just the relief's hours from now on. The relief keeps just the hours that have passed, or that they need to finish a break and walk back. Nothing else changes on any sheet but which times those two are marked as withdrawn from, and if it's refused, nothing is saved (src/takeover_rules.stet).
- Changing the windows or the gap changes no sheet, and nor does an invitation. That someone who is invited again keeps their role is only tested.
- A collector who changes lanes keeps their breaks' times, and nobody else's break on that sheet changes.
- Disabling a relief changes no break but their coming ones, and nobody else's hours. Each that it changes is canceled, or keeps its time and lane and has another relief who can get there (src/sweeps.stet).
- When a relief withdraws, any walk to or from a coming break of theirs that fitted the slower times still does.
- Adding to a relief's hours, or cutting some out, changes just those minutes. That signing up uses the times that were asked for, and that withdrawing takes no others, is only tested.
- After a withdrawal or a takeover, each coming minute that the relief gave up is either gone from their hours or marked as withdrawn. That only signing up again lifts the mark is tested (src/kept_hours.tests).
- When a relief leaves, their hours on a sheet can be ended if, and only if, they have no breaks to come on it.

### Where the proofs stop
- They take the present minute, the shift's length and which shift came before from code that's only tested (src/calendar.stet and `State.overruns_into`). "Begun" and "ended" go by the plaza's time zone, so a new zone moves them, as NOTES.md says.
- A break is held to the plaza's times only when it's given a time, a lane or a relief. If those get longer during its shift, its relief may be late, as NOTES.md says. The mark "Relief may be late" doesn't cover three such cases: a break that follows one its relief can't reach at all, a crossing that grows after they would have had to set out, and a walk back to the office that now overruns their hours, unless that makes them late on the next shift.
- The rules on changes judge only what each change does. They don't look again at breaks that an earlier release saved, or at those that a new layout or time zone leaves where they are.
- Hours that a relief kept under an earlier release have no mark, since that release didn't save one.
- They'd also hold if the server refused every request, or saved nothing for one about lanes, hours or caps. That fair requests are accepted and saved, and that an offered time can be claimed and a plan confirmed, is tested.
- They trust Stet's store and accounts, and say nothing of a call that panics, which saves nothing. They take each person's role as given, so who may appoint a supervisor or an admin is only tested.

## What isn't
These are checked on every change, which isn't saved if it breaks one: every coming break's relief still works at the plaza as a relief, so a disabled one is left with none; only a supervisor sets someone else's name; and only its reader dismisses a notice.

The rest is only tested:
- Which relief is picked, how much they walk, and which times the grid lists and highlights. A plain model checks the reliefs, the walking and the open times on generated layouts, hours and caps, before and during the shift, while the plaza changes, and with reliefs who are late back from the shift before (src/model.tests). It also checks which breaks are marked "Relief may be late".
- Which times are highlighted and suggested, and who is short of breaks. The highlights are compared with a plain rule on generated windows and gaps (src/spacing.tests).
- What's in a plan. On generated sheets, the model checks that nothing left out has an open time, even with the added breaks that matter less out of its way, and that no added break could move nearer its window, to a shorter stretch or to less walking (src/planner.tests). The plan comes from a search, so another may now and then fit more. A script checks that one for 30 lanes and 12 reliefs takes under two seconds.
- That only a supervisor or an admin can ask for a plan or confirm one, and that a fill is one line in the history and one notice each.
- That a takeover is refused only if the relief has no hours to give up, or the stand-in can't make one of the breaks. The model checks that on generated sheets (src/takeovers.tests). Scenes check who may make one and who may stand in, the number of breaks that the supervisor is told, and that it's one line in the history and one notice each.
- That disabling a relief always works, takes their breaks earliest first, cancels only those that nobody can cover, and tells their collectors. The model checks that through the server (src/dismissal.tests).
- That a new layout doesn't catch out a relief in the shift that's under way. One test plays three busy hours against the server, and walks each relief a minute at a time (src/busy_shift.tests).
- Shifts and time zones. The times shown are compared with the wall clock around every zone's changes in 2027.
- That a new zone moves no break, hours or cap, and doesn't bring back a break in a lane that its collector has left.
- That the usual caps reach the coming sheets, at the same times on the clock.
- Who gets a notice. The busy shift checks that a relief hears of every stop that they lose. Another test measures which notices a phone shows whole, and checks that "Got it" removes just those (src/notices.tests).
- That of two people who race for an opening or for a relief's route one gets it, and that a claim, a fill or a takeover is saved once through lost replies, crashes and restarts.
- That someone who leaves gives up their lanes and hours on the coming sheets.
- Who may see what. Scenes that differ only in an email address are compared, to check that collectors, reliefs and visitors are sent the same in each.
- That a press claims the break and time that were picked. A test draws changes to the collector's breaks while the page is open (src/picking.tests).
- All that the page shows, including when it tells a relief to set out.

## Where things are
Start at src/sheet.stet and src/sheet_rules.stet. src/cover.stet finds the best relief for a break, src/slower_times.stet deals with a shift that has kept an old layout, src/overruns.stet with a relief who is still walking back from the shift before, src/planner.stet makes the plans that src/filling.stet confirms, src/takeovers.stet hands a route to a stand-in, src/state.stet has what's saved, and src/access.stet says who may do what. The files that src/routes.stet lists export what the page calls. The page is in site/src/, and its main screen is sheet_screen.stet.

The page uses Stet's look, data tables, dialogs, menus, toasts and tooltips. It leaves out four parts that might have fit:
- extra/data_table's grid, for the sheet. That has a cursor over cells, and a break is a span of time with a route drawn through it.
- extra/data_table, for "Short of breaks". A row for each collector would push the grid out of view, so they're tiles, several to a line.
- widgets/range_slider, for hours, caps and windows. It takes plain numbers, so a screen reader would say 180 for 09:00.
- widgets/combobox, for time zones and people. The browser's own lists already find an entry as it's typed.

## Putting it online
Stet's pages are experimental, and `stet doc KNOWN.pages` lists their known bugs.

For a hosting service, run `stet release --verify --target x86_64-linux-gnu` and then `stet deploy docker`, which adds a Dockerfile and out/backup. Ship everything in out/, and give it these settings. `stet doc DEPLOY BACKUPS` has the rest.
- HOST=0.0.0.0 serves other machines, and PORT is 8080 by default. HOSTS lists the names that people call it by, separated by commas, such as notes.example.com or a router's nas.lan or nas.fritz.box. The server refuses any other, apart from an address or a local name such as localhost.
- STET_BEHIND_PROXY=https says that a proxy in front of it handles TLS. With no proxy, as on a local network, set it to `none`. Passwords and cookies then travel unencrypted.
- DATA is the folder that it saves in, which has to be on a disk that lasts. After the first start, set DATA_THERE=1, so that it won't start empty if that disk is missing. Back it up with `out/backup --from FOLDER --to NEW_FOLDER`, and never with cp.
- ADMIN_EMAIL and ADMIN_PASSWORD add an admin. Use an address that's yours, since its mail can reset the password. If no admin can sign in, a new address adds another.
- SMTP is the mail relay's HOST:PORT, and SMTP_LOGIN is user:password@HOST if it needs a login. MAIL_FROM is the sender's address, and SITE_URL is where a mail's links lead.
