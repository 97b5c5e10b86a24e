# Reviews

## 2027-01-09, of commit 0109502
I read the server and the page, and found four bugs. I saw each one in the program as it's committed.

What I tried, and found nothing wrong with:
- **The built server:** a visitor, a collector and two reliefs trying what isn't theirs; two claims racing for one opening; a takeover sent three times; a restart; a supervisor inviting an admin again; sheets in the years 0 and 9999; and 1,200 people.
- **The largest plaza:** filling 39 sheets of 30 lanes, with 1 to 40 reliefs, split hours, caps and breaks claimed by hand. Every plan was confirmed, and every route could be walked. The slowest plan took 1.1 s. Disabling a relief with 290 breaks took 0.05 s.
- **Chromium, wide and at 390 by 844:** a fill, a takeover, a clash with a stand-in's own break, signing up, withdrawing and adding a lane.

Scenes covered the cases below that depend on the clock. I didn't try crashes, real mail or a night when the clocks change.

### Bugs, worst first
All are on the plaza that the app comes with.

**1. After a takeover, the sheet can give a new break to the relief who is off sick.**
- Input: Raj works 06:00 to 14:00, and his only break is Ann's meal at 10:00 in lane 3. Mo has no hours. At 09:58, as the meal begins, the supervisor makes Mo his stand-in. (In the minutes before that it's refused, and the dialog says that the break no longer stands in the way once it has begun.) Raj isn't there, so the supervisor cancels the meal. Ann then claims Rest 1 at 10:15.
- Right answer: Mo covers it, and he's free. The ticket withdraws Raj from all but enough "to finish it and walk back", and there's no longer a break to finish.
- What it did: Raj's hours still ran to 10:36. Ann's page said "Raj can cover 10:15–10:30", and confirmed it as "Covered by Raj". The supervisor and Mo got no notice, so nobody would come.

**2. A break early in a shift is confirmed though its relief is still walking back from the shift before.**
- Input: Raj works the morning and the afternoon, and covers Ann's Rest 2 at 13:25 in lane 10. At 12:00 an admin raises the walk to lane 6 from 4 minutes to 15. Then Bo, in lane 1 on the afternoon sheet, claims Rest 1 at 14:05.
- Right answer: that time is closed, by SPEC.md's "who can get there in time" and rules 1 and 14. Raj leaves lane 10 at 13:42, so he reaches lane 1 at 14:05, and the swap has to start at 14:03. NOTES.md lets a walk back overrun, but not a new break be confirmed out of reach.
- What it did: it confirmed the break with Raj, and didn't mark it "Relief may be late". His morning route reaches the office at 14:07, and his afternoon route leaves it at 14:01.

**3. Inviting a relief again can wipe their hours, with no warning.**
- Input: the supervisor invites Zoe as a relief, and signs her up for coming shifts with "Act for". She has no breaks yet. To send her a new link, they enter her name and address in the invitation form again, which is the only way for them to send one. They leave "Their role" as it comes, which is collector.
- Right answer: Zoe keeps her hours, or the supervisor is asked first. "Make collector" in her menu does ask, and says what she'd lose.
- What it did: it said only "They'll get an email with a link to choose a password." Zoe became a collector, and her hours were gone from every coming sheet (four, on the built server).

**4. A two-digit day can't be typed into the sheet's date field.**
- Input: in Chromium, on the sheet for 2027-01-10, move to the day in the "Day" field, and type 1 and then 5.
- Right answer: the sheet for January 15.
- What it did: the 1 opened the sheet for January 1, the field lost the focus, and the 5 was dropped.

### For the owner to decide
README.md or NOTES.md names each of these gaps. I tried them, and each could hurt someone.
- **A takeover is refused for a third of the shift.** On a filled sheet with ten lanes and two reliefs, a stand-in with no hours was refused in 160 of its 480 minutes. Waiting until the break has begun leaves it with the sick relief, and its collector gets no notice. That also leads to bug 1. This is the open question in NOTES.md.
- **A collector can undo a handover.** Raj asked to hand over Ann's 08:00 break, and the supervisor gave it to Mo. Ann moved it to 08:05, and it was Raj's again with no request on it. The supervisor got no notice.
- **A new time zone in mid-shift costs people breaks, and nobody is told.** At 09:01 UTC, Ann had a meal at 10:05 in lane 10. A change to Europe/Athens made it count as taken. A change to Europe/Berlin left Raj 2 minutes for a 14-minute walk, with no mark.
- **"Relief may be late" misses a crossing that grows at the last moment.** Raj was to leave the office at 09:44 for a 10:00 break in lane 10. At 09:40 the walk to lane 6 went up to 15 minutes. His route then had him leaving at 09:33, and there was no mark or notice, though he'd be 7 minutes late even if he left at once.
- **It also misses the break after a late one.** With breaks at 10:00, 10:25 and 10:45 in lanes 5, 6 and 7, the same change made Raj 9 minutes late for the second. Only that one was marked, though he's late for the third too unless the second is cut short.
- **A relief's hours can end while they're out on the plaza.** Raj was due in lane 10 at 09:58, and the break was given back at 09:57. He withdrew, and his hours ended at 09:57, a 14-minute walk from the office.

## 2027-01-09, a second review, of commit 998279b
The code is the same as above, so I looked where that review didn't, and didn't try its bugs again. I found six more, and saw each in the built program. None of them confirms a break that its relief can't reach.

What I tried, and found nothing wrong with:
- **A shift that's under way:** about 115,000 random steps on the built server, which changed its breaks, lanes, hours and caps, its people, and the layout and time zone. No call panicked, and every time, reassignment, takeover and plan that I took from those offered was accepted.
- **Crashes:** killing the server between those steps about 1,200 times lost nothing. Nor did restarting it with `ADMIN_EMAIL` set to a relief's or a disabled admin's address promote them.
- **Mail:** a relay on this machine that refuses or defers an address, 40 invitations in a row, and one that was waiting when the server was killed.
- **Nights when the clocks change,** in scenes: a fill and usual caps in both directions, and a takeover on the longer night.
- **The page:** double clicks, picking a time by keyboard, going back with a plan open, going offline, a question left open as the shift ends, two admins editing the plaza, and odd numbers and zones in its form.

I didn't try a relay with TLS or a login, a failing disk, or restoring a backup.

### Bugs, worst first
All are on the plaza that the app comes with. Raj works the whole morning, and Ann is in lane 3.

**1. The claim button can switch to another break and time by itself, and a press then claims that.**
- Input: Ann radios for Rest 1 at 08:30. The supervisor acts for her and selects 08:30, so the button says "Claim 08:30". Meanwhile Ann claims it on her own page. A second later, the supervisor presses the button.
- Right answer: nothing more is claimed, and the supervisor is told that Rest 1 has changed. NOTES.md says "The selected time never changes by itself".
- What it did: the button became "Claim 10:00", still under the pointer, and the press confirmed a meal at 10:00 that nobody had asked for.
- It also happens if Ann gives back Rest 1 while the supervisor has 10:30 selected for her meal: the press claimed Rest 1 at 08:00. And it needs no second person. In a scene, Ann was moving her 09:30 rest when its drawer swap began. "Move to 10:30" became "Claim 10:30", and the press claimed her meal.

**2. A sheet's own cap is overwritten once the usual caps have happened to match it.**
- Input: on Monday's sheet, the supervisor sets 2 away for 07:00–09:00, and presses "Do the same every weekday morning". They lower Friday's to 1, say for roadworks. Back on Monday's, they make 1 the usual cap, and then make it 2 again.
- Right answer: Friday keeps its 1. By NOTES.md, sheets take the usual caps "unless they have caps of their own".
- What it did: Friday's cap became 2. The supervisor wasn't told, and only that sheet's latest changes showed it.

**3. On a phone, a new notice arrives out of sight, and "Got it" dismisses it unread.**
- Input: at 390 by 844, Raj has today's sheet open, with the notice from filling tomorrow's for ten lanes and two reliefs. Ann then moves today's 13:30 break to 13:00.
- Right answer: he sees the new notice, or a sign that there is one. It's about a stop that's now half an hour sooner.
- What it did: the box still showed just the first six lines of the old notice, with the new one below its edge. "Got it" removed both. His next stop did change to the new time.

**4. With two caps that start together, a sheet can stop taking the usual caps though it has the very same ones.**
- Input: the supervisor sets 2 away for 07:00–09:00 and then 1 for 07:00–08:00, and makes those usual. On Wednesday's sheet they press + on the first, and undo it with −. Then they add "Nobody away" for 11:00–12:00 to the usual caps.
- Right answer: Wednesday gets the new cap, since its caps are the usual ones, or else the supervisor is told.
- What it did: Tuesday got it. Wednesday didn't, and wasn't among the days that the supervisor is told of.

**5. The grid prints the labels of two caps that start together on top of each other.**
- Input: 1 away for 07:00–09:00, and nobody for 07:00–08:00.
- Right answer: both can be read. NOTES.md allows overlapping caps, and only supervisors have the list of them.
- What it did: "At most 1 away" and "Nobody away" were drawn at the same spot, and neither could be read.

**6. A shift that has ended shows caps that were set after it.**
- Input: nobody wrote on Friday morning's sheet, which had no caps. On Saturday, the supervisor makes 2 away the usual cap for weekday mornings, and opens Friday's.
- Right answer: no cap. README.md says "A sheet whose shift has ended stays as it is".
- What it did: it showed "Ended" and "At most 2 away".

### For the owner to decide
I tried each of these. README.md or NOTES.md names the first three.
- **Disabling a relief as their break begins leaves its collector waiting.** At 09:58 the supervisor disabled Raj, who was due to cover Ann's 10:00 meal. They're told that he has no breaks to come. The meal stayed his though Mo was free, and neither Ann nor the supervisor got a notice.
- **A longer crossing can keep a relief past their hours, and nobody is told.** Raj worked until 11:00, with a 10:25 break in lane 10. Once the walk to lane 6 was 15 minutes, his route reached the office at 11:07, with no mark or notice.
- **A break that's already over stops a cap from being lowered.** At 11:00, lowering a 09:00–12:00 cap to 0 was refused for a break taken at 09:30, with "Move or cancel a break first". Canceling it would let its collector claim it again. A second cap for the rest of the time is the way around, but the page doesn't say so.
- **A request to hand over a break shows only on that shift's sheet.** Raj asked to hand over a break at 06:10 tomorrow. The supervisor got no notice, and today's sheet said nothing of it.
- **"Withdraw the invitation" asks no question,** though "Disable", just above it, does. One press removed an invited collector with her three confirmed breaks, and it can't be undone.
