# Reviews

## 2027-01-09, of commit 0109502
I read the server and the page, and found four bugs. I saw each one in the program as it's committed.

What I tried, and found nothing wrong with:
- **The built server:** a visitor, a collector and two reliefs trying what isn't theirs; two claims racing for one opening; a takeover sent three times; a restart; a supervisor inviting an admin again; sheets in the years 0 and 9999; and 1,200 people.
- **The largest plaza:** filling 39 sheets of 30 lanes, with 1 to 40 reliefs, split hours, caps and breaks claimed by hand. Every plan was confirmed, and every route could be walked. The slowest plan took 1.1 s. Disabling a relief with 290 breaks took 0.05 s.
- **Chromium, wide and at 390 by 844:** a fill, a takeover, a clash with a stand-in's own break, signing up, withdrawing and adding a lane.

Scenes covered the cases below that depend on the clock. I didn't try crashes, real mail or a night when the clocks change.

### Bugs, worst first
All are on the plaza that the app comes with.

**1. After a takeover, the sheet can give a new break to the relief who is off sick.**
- Input: Raj works 06:00 to 14:00, and his only break is Ann's meal at 10:00 in lane 3. Mo has no hours. At 09:58, as the meal begins, the supervisor makes Mo his stand-in. (In the minutes before that it's refused, and the dialog says that the break no longer stands in the way once it has begun.) Raj isn't there, so the supervisor cancels the meal. Ann then claims Rest 1 at 10:15.
- Right answer: Mo covers it, and he's free. The ticket withdraws Raj from all but enough "to finish it and walk back", and there's no longer a break to finish.
- What it did: Raj's hours still ran to 10:36. Ann's page said "Raj can cover 10:15–10:30", and confirmed it as "Covered by Raj". The supervisor and Mo got no notice, so nobody would come.

**2. A break early in a shift is confirmed though its relief is still walking back from the shift before.**
- Input: Raj works the morning and the afternoon, and covers Ann's Rest 2 at 13:25 in lane 10. At 12:00 an admin raises the walk to lane 6 from 4 minutes to 15. Then Bo, in lane 1 on the afternoon sheet, claims Rest 1 at 14:05.
- Right answer: that time is closed, by SPEC.md's "who can get there in time" and rules 1 and 14. Raj leaves lane 10 at 13:42, so he reaches lane 1 at 14:05, and the swap has to start at 14:03. NOTES.md lets a walk back overrun, but not a new break be confirmed out of reach.
- What it did: it confirmed the break with Raj, and didn't mark it "Relief may be late". His morning route reaches the office at 14:07, and his afternoon route leaves it at 14:01.

**3. Inviting a relief again can wipe their hours, with no warning.**
- Input: the supervisor invites Zoe as a relief, and signs her up for coming shifts with "Act for". She has no breaks yet. To send her a new link, they enter her name and address in the invitation form again, which is the only way for them to send one. They leave "Their role" as it comes, which is collector.
- Right answer: Zoe keeps her hours, or the supervisor is asked first. "Make collector" in her menu does ask, and says what she'd lose.
- What it did: it said only "They'll get an email with a link to choose a password." Zoe became a collector, and her hours were gone from every coming sheet (four, on the built server).

**4. A two-digit day can't be typed into the sheet's date field.**
- Input: in Chromium, on the sheet for 2027-01-10, move to the day in the "Day" field, and type 1 and then 5.
- Right answer: the sheet for January 15.
- What it did: the 1 opened the sheet for January 1, the field lost the focus, and the 5 was dropped.

### For the owner to decide
README.md or NOTES.md names each of these gaps. I tried them, and each could hurt someone.
- **A takeover is refused for a third of the shift.** On a filled sheet with ten lanes and two reliefs, a stand-in with no hours was refused in 160 of its 480 minutes. Waiting until the break has begun leaves it with the sick relief, and its collector gets no notice. That also leads to bug 1. This is the open question in NOTES.md.
- **A collector can undo a handover.** Raj asked to hand over Ann's 08:00 break, and the supervisor gave it to Mo. Ann moved it to 08:05, and it was Raj's again with no request on it. The supervisor got no notice.
- **A new time zone in mid-shift costs people breaks, and nobody is told.** At 09:01 UTC, Ann had a meal at 10:05 in lane 10. A change to Europe/Athens made it count as taken. A change to Europe/Berlin left Raj 2 minutes for a 14-minute walk, with no mark.
- **"Relief may be late" misses a crossing that grows at the last moment.** Raj was to leave the office at 09:44 for a 10:00 break in lane 10. At 09:40 the walk to lane 6 went up to 15 minutes. His route then had him leaving at 09:33, and there was no mark or notice, though he'd be 7 minutes late even if he left at once.
- **It also misses the break after a late one.** With breaks at 10:00, 10:25 and 10:45 in lanes 5, 6 and 7, the same change made Raj 9 minutes late for the second. Only that one was marked, though he's late for the third too unless the second is cut short.
- **A relief's hours can end while they're out on the plaza.** Raj was due in lane 10 at 09:58, and the break was given back at 09:57. He withdrew, and his hours ended at 09:57, a 14-minute walk from the office.
