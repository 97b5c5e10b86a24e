# Toll Booth Break Sheet

A toll collector can't leave the booth until someone takes over. This web app gives each shift a shared sheet on which collectors claim their own breaks, so the supervisor doesn't have to arrange them by radio. The sheet offers a time only if a relief collector can walk to that lane, swap cash drawers and still make their other stops.

- **Collectors** take a lane, and claim, move or give back their breaks. Each gets two 15-minute rests and a 30-minute meal in a shift, in any order.
- **Reliefs** sign up for hours, and see their route and where to be next.
- **Supervisors** invite people, cap how many are away during the rush, reassign cover, fill a sheet in one go, and act for anyone who radios in.
- **Admins** also set the plaza's lanes, crossing times and time zone. The app comes with a ten-lane plaza, which is on UTC until they change that.

NOTES.md has the rules in full.

## Claim your first break
Start the server from this folder.

    ADMIN_EMAIL=you@example.com ADMIN_PASSWORD=a-long-password stet run --watch

1. Open http://127.0.0.1:8081, and sign in with that address and password.
2. Press **People**. Invite Raj at raj@example.com as a relief, and then Ann at ann@example.com as a collector.
3. Press **Sheet**, and then the arrow to the right of the date until the heading says "Morning shift" and "Not started".
4. Under **Act for**, choose Raj. The form suggests 06:00 to 14:00, so press **Sign up**.
5. Under **Act for**, choose Ann, and press **Lane 3**. The grid shows the times that are open, and suggests 08:00.
6. Press **Claim 08:00**.

The page then says:

> Rest 1 is confirmed for 08:00. Raj will cover it.

At a real plaza, first set the time zone under **Plaza**. Raj and Ann would each choose a password by the link in their invitation, and do their own steps. Nobody can join uninvited. With no mail settings, each link is printed in the terminal.

## Known faults and limits
- A sheet's own cap is overwritten once the usual caps have happened to match it.
- Two caps that start together can stop a sheet from taking the usual ones, and their labels overprint.
- An ended sheet that nobody wrote on shows usual caps that were set after it.
- A break that's over stops a cap from being lowered.
- A two-digit day can't be typed into the date field.
- "Withdraw the invitation" asks no question, and removes that person's breaks.
- Disabling a relief as their break begins tells nobody.
- A request to hand over a break shows only on its own sheet.

## What's proved and what's only tested
`stet prove` runs the proofs, and `stet test` the tests. They need Node 22.15 or later. A few tests need Chromium, and `stet test --scripts` also needs Python 3.

These things are proved of every sheet, and of every change that's saved:
- Each break has one relief, whose hours leave time for every walk and drawer swap on that sheet's own crossing times. No relief is in two booths at once.
- No more collectors are away than a cap allows. A lane has at most one collector, and no lane or collector has two breaks at once.
- A break is given its kind's length and a five-minute mark within the shift, and it stays in its collector's lane until it begins.
- When a break is claimed, moved or reassigned, its relief can get there from wherever they are and go on afterward, even if a crossing has got longer or they're still walking back from the shift before. This assumes that they start their hours at the office, and aren't already late for another break. The trip uses no minute that's marked as withdrawn.
- A break that has begun can only be canceled, by a supervisor or an admin. A saved sheet doesn't change once its shift has ended, and the history is never rewritten.
- Only a supervisor or an admin changes a cap, or someone else's lane, hours or breaks, except that a relief can ask to hand over their own cover. Only an admin changes the plaza.

These things are proved of particular actions:
- The search for a relief finds one if, and only if, the break has room and some relief can cover it.
- A claim saves the break at the time that was asked for, or changes nothing. Claiming, canceling, reassigning or asking to hand over a break leaves every other alone. Changing lanes keeps a collector's times.
- Confirming a fill adds exactly the breaks that the page sends, or none. Each obeys the rules of a claim by hand, and keeps the gap from its collector's other breaks.
- A stand-in gets all of a relief's coming breaks and hours, and can reach each break, or else nothing is saved. No other break changes.
- Disabling a relief changes no break but their coming ones. Each that it changes is canceled, or has another relief who can get there.
- When a relief withdraws, each coming minute that they gave up is gone or marked as withdrawn, and any walk to or from a coming break of theirs that fitted still does.
- An invitation changes no sheet, and nor does changing the breaks' windows or the gap.

The proofs trust Stet's store and accounts, and take each person's role as given. They judge what each change does, so they don't look again at data from an earlier release, or at a confirmed break when a crossing grows or the time zone changes. NOTES.md says when such a break is marked "Relief may be late". Most of them would also hold if the server refused every request.

Three rules are checked on every change, but aren't proved. A coming break's relief still works at the plaza, only a supervisor sets someone else's name, and only its reader dismisses a notice.

Everything else is only tested:
- Scenes check that fair requests are accepted, who may see what, who may give which role, who gets a notice, the usual caps, and all that the page shows. They include races, lost replies and crashes.
- A plain model checks which relief is picked, how far they walk, which times are open, which breaks are marked as late, and what a plan or a takeover contains (src/model.tests). A plan comes from a search, so another may now and then fit more.
- The present minute, a shift's length and which shift came before are worked out by tested code, on which the proofs rely.
- A script checks that a plan for 30 lanes and 12 reliefs takes under two seconds.

## Where things are
The server is in src/, and the page is in site/src/. AGENTS.md says where each kind of rule lives, and how to change it.

The page uses Stet's look, data tables, dialogs, menus, toasts and tooltips. It leaves out four parts that might have fit:
- The sheet doesn't use extra/data_table's grid. That has a cursor over cells, and a break is a span of time with a route drawn through it.
- "Short of breaks" doesn't use extra/data_table. A row for each collector would push the grid out of view, so they're tiles, several to a line.
- Hours, caps and windows don't use widgets/range_slider. It takes plain numbers, so a screen reader would say 180 for 09:00.
- Time zones and people don't use widgets/combobox. The browser's own lists already find an entry as it's typed.

## Putting it online
Stet's pages are experimental, and `stet doc KNOWN.pages` lists their known bugs.

For a hosting service, run `stet release --verify --target x86_64-linux-gnu` and then `stet deploy docker`, which adds a Dockerfile and out/backup. Ship everything in out/, and give it these settings. `stet doc DEPLOY BACKUPS` has the rest.
- HOST=0.0.0.0 serves other machines, and PORT is 8080 by default. HOSTS lists the names that people call it by, separated by commas, such as notes.example.com or a router's nas.lan or nas.fritz.box. The server refuses any other, apart from an address or a local name such as localhost.
- STET_BEHIND_PROXY=https says that a proxy in front of it handles TLS. With no proxy, as on a local network, set it to `none`. Passwords and cookies then travel unencrypted.
- DATA is the folder that it saves in, which has to be on a disk that lasts. After the first start, set DATA_THERE=1, so that it won't start empty if that disk is missing. Back it up with `out/backup --from FOLDER --to NEW_FOLDER`, and never with cp.
- ADMIN_EMAIL and ADMIN_PASSWORD add an admin. Use an address that's yours, since its mail can reset the password. If no admin can sign in, a new address adds another.
- SMTP is the mail relay's HOST:PORT, and SMTP_LOGIN is user:password@HOST if it needs a login. MAIL_FROM is the sender's address, and SITE_URL is where a mail's links lead.

### Upgrading
Back up before you upgrade, since an older release may not open the data that a newer one saves. Upgrade when no relief is keeping hours to finish a break, as one does who withdraws, is taken over or is disabled in the middle of it. Early releases didn't mark those hours, so a new break could be given to a relief who has left.
