# Reviews

## 2027-01-09, at 8c6cb3b, after "Correct a person's name"

I drove the built page in Chromium. I tried renames and joins with decisions, Undo, reloads, two tabs, Back during a question, double clicks, full storage and Hours' Person filter. I tried odd names, files that were cut short, doubled or differently separated, the years 1970 and 9999, and fleets of 3 to 60 drivers near 2 MB. I also took 36 random fleets through an open, an add, proposals and a join, and checked the report and Hours against a minute-by-minute model. Those all agreed. I found two bugs.

### Bug 1. A small fleet's page freezes for minutes as its records grow

**Input.** Each driver has one truck, and makes 16 moves every Monday to Friday from 2026-01-05. A move is 8 miles in 20 minutes, and one starts every 40 minutes from 07:00, back and forth between a yard (40.23, -77.12) and a place (40.30, -77.12). Every 80th move of a truck has no name, which is one a week. All those gaps but one are confirmed for that truck's driver (I wrote those steps into the saved work). Propose the last one, open Corrections, press Confirm, and then add the next week's file.

**Right answer.** Each takes a few seconds at most. The records are under 2 MB, and are what weekly adds build up. README.md gives 4 seconds for an add at 2 MB with 720 gaps confirmed, and a fifth of a second for a decision.

**What it did.** The tab is frozen for these times. The first row has about as many moves and decisions as the last two.

| Drivers | Weeks | Moves | Gaps | Open Corrections | One Confirm | Add a week |
|-|-|-|-|-|-|-|
| 60 | 5 | 24,000 | 300 | 2 s | 1 s | refused, as over 2 MB |
| 6 | 26 | 12,480 | 156 | 5 s | 4 s | 8 s |
| 6 | 52 | 24,960 | 312 | 41 s | 28 s | 60 s |
| 3 | 104 | 24,960 | 312 | 122 s | 101 s | 178 s |

A second run of 6 drivers and 52 weeks took 47 s to open Corrections, 42 s for an Undo there, 34 s for the add and 8 s for a rename. Two browsers shared four cores, so the figures are rough. Loading the page and proposing took under 3 s in every row.

### Bug 2. A join or an add drops a question and answer that still fit, and revives an old question

**Input.** Open the ticket's file, whose one gap is truck A's at 09:00, with this row added:

    move,Ann Lee,C,2027-01-10 09:00,2027-01-10 10:00,Yard,Yard,1,20,,

On the gap, ask Bo for an explanation. With no answer yet, propose Ann, and have her dispute it. Then ask Ed, and record his answer, "I saw Bo take it". The queue says "Answered by Ed". Rename Ann to "Ann Lee", and agree.

**Right answer.** Only Ann's proposal and dispute go, since she was in truck C. Ed's question and answer stay, and the gap is still "Answered by Ed". No record contradicts them. The ticket says that decisions and their history follow a rename, and README.md says "Those that still fit are kept, with their history".

**What it did.** It listed the question to Ed and his answer among those that "would no longer fit", so she's told, but can't join the two without losing them. Afterwards the history has only the question to Bo. The queue says "Asked Bo", and Bo has a "Please explain" slip again, which the question hadn't mentioned.

An add does the same, and the report then lacks Ed's answer. Take those steps on the ticket's file as it is, and add `move,Ann,C,2027-01-10 09:00,2027-01-10 10:00,Mill,Mill,1,20,,`. In the rename, Ed's steps stay if Ann's proposal was taken back and not disputed.

### For the owner to decide

None of these breaks a written rule, and most are in README.md. I saw each, and each could hurt a user.

- **The next week's file undoes a join without a word.** After Ann becomes Ann Lee, add a file that lists Ann, as the logs will. The page says only "Added 3 records", and a 14-hour shift is two again, both "Within limits". A file that repeats one of her old moves is refused.
- **Names that look the same can be two people.** If payroll's "Ann Lee" has a no-break space, renaming Ann to "Ann Lee" says "Renamed Ann to Ann Lee." and joins nobody. Hours then shows two shifts of "Ann Lee", both "Within limits". Two spaces in a name also make another person.
- **Opening a file can discard every earlier week unasked.** That's so if no decision or unexplained mile would go. Signed-in moves, duty and sightings aren't asked about, and a reload ends Undo. The screen's one drop zone replaces, and doesn't add.
- **Impossible miles can leave Hours clean.** A signed-in move of 700 miles in 30 minutes is "Within limits". A jump of 700 miles in no minutes, proposed for someone with no other work, gives them no row in Hours.
- **A gap can be "Within limits" in a shift that's "Over a limit".** Give Ann duty from 06:00 to 16:00 on January 3 to 8, a move from 04:00 to 06:00 on the 10th, and that day's gap from 10:00 to 12:00. The gap shows 58h of 60h in 7 days, and Hours shows 62h for its shift, which is the total at the earlier move.
- **A join can drop a confirmed decision and keep a mere proposal,** if the confirmed one was proposed later. The question lists it.
- **A rename drops a file's extra columns** with no warning, and the download still has the original's name.

## 2027-01-09, at ea5e4c5, where the review above didn't look

The code is the same, so the two bugs above are still there. I drove the built page in Chromium. I tried a second tab while the first is busy, a killed browser, blocked storage, printed slips, a held Enter, Ctrl+Z in dialogs, odd addresses, large text and Hours' Standing filter. I tried files with no header, repeated columns, other encodings and other forms of number, and ones with 24,000 jumps, 20,000 places or a jump that lasts two years. The slowest of those opened in 14 s. I also took 20 random fleets through an add and about 45 random steps each, with jumps, entered times and yard moves. Undo, Redo and a reload gave the same screens each time, and no report had a missing mile or anyone in two trucks. I found two more bugs.

### Bug 3. Adding or opening a file erases what another tab decides meanwhile

**Input.** Open a file of bug 1's fleet, with 60 drivers and 4 weeks (1.4 MB), and no decisions. Propose the first gap's driver. Open a second tab at Corrections. In the first tab, add the fifth week's file. A second later, while that's still going on, press Confirm in the second tab.

**Right answer.** The week is added and the gap is confirmed, since no record contradicts it. Or else one tab says that its change wasn't made. Rule 7 in README.md is "No add or rename drops a decision unless she was told and agreed". README.md allows the loss of one step, and only if two tabs save "within a few milliseconds".

**What it did.** The second tab showed "Confirmed". A few seconds later the first said "Added 4,800 records, and skipped 0 repeats.", and the gap was only proposed again, in the second tab and after a reload. Neither tab gave a warning. The confirmation isn't in the gap's history, and the second tab's Undo is disabled. That happened in all five tries, on two fleets, with the Confirm 0.7 to 2.3 s into the add. A Confirm before or after the add is kept.

- A dispute is lost in the same way, with its typed reason.
- "Open a file", with all five weeks in one file, loses the Confirm too.
- More than one step can go. With 6 drivers, 52 weeks and all but six gaps confirmed, an add froze the first tab for 71 s. I proposed four gaps in the second, from 4 to 16 s into it, and all four were erased.
- A rename can be what's lost. With the Confirm 0.15 s after Rename, the page said "Renamed D5 to Zed.", but the saved records had no Zed. At 0.3, 0.5 and 1 s, both were kept.

### Bug 4. A one-line file with a new move is called "Nothing new"

**Input.** Open the ticket's file. Add late.csv, which has only this line, and no header:

    move,,A,2027-01-11 09:00,2027-01-11 11:00,Yard,Mill,280,370,,

**Right answer.** It's refused for its missing header, as it is with a second row: "Line 1: there's no column named record." README.md says "A file isn't passed over as nothing new while it has a move, a move's name, duty or a sighting that isn't on record".

**What it did.** It said "Nothing new in late.csv.", as it does for a file whose rows are all on record. The queue stays at 90.0 unexplained miles, where the same row under a header makes it 180.0. A failed export gets the same answer, such as an empty file or the one line `Error: session expired`.

### For the owner to decide

None of these breaks a written rule. I saw each, and each could hurt a user. All but the second begin with the ticket's file.

- **Opening a newer file lists nothing under "Look again".** Confirm Ann Lee, and open the file again with `duty,Ann Lee,,2027-01-10 03:00,2027-01-10 08:00,Mill,,,,,` in it. Her confirmation stays, and goes from "Within limits" to "Over a limit" with no word. Adding that row does list it.
- **An added move of no miles costs a jump its confirmed driver.** A truck jumps 40 miles between Sunday 08:00 and Monday 06:00. Enter Sunday 09:00–10:00, and confirm Ann. Add a move of 0 miles on Monday at 05:50. Those times still fit, but the file can only be added by dropping them and her confirmation. The page does ask.
- **Records, shifts and printed slips are dated without a year.** Add that duty row with 2026 for 2027, an easy slip in January. It's listed as "Sat, Jan 10, 03:00–08:00", and Ann Lee stays "Within limits". The gap also loses its "Earlier work isn't counted", since the records now begin a year before.
- **A proposal ends an open question without saying so.** Ask Bo, and propose Ann Lee. Bo's slip goes, and taking the proposal back doesn't return it. His answer can't be recorded until he's asked again.
- **Overruling an alibi leaves no mark on the slip or in the report.** With `seen,Bo,,2027-01-10 08:55,,Yard,,,,,` in the file, press "Propose Bo anyway". Neither says that the records put him too far away.
- **Places that differ only in case are two, unlike trucks and people.** Add a file that lists YARD at Yard's position, with Ed on duty there during a move inside Yard. He's ruled out, as "On duty at YARD at the time".
