# Reviews

## 2027-01-08, at a2f9cb2
Four bugs. The first leaves someone with wet clothes, and the rest are small. I found no double booking, lost data, panic or leak.

### What I tried
- **The built server:** 16 neighbors confirming one plan at once, one "Running late" request sent 16 times at once, strangers and a caretaker sending it, and a kill and restart. With 20 machines, 299 residents and 3,588 loads, the slowest booking took 0.2 s and the slowest caretaker's change 1.4 s.
- **Scenes:** changes to cycles, hours, the wait and closures around the minute that a load starts, and on loads that were put off. Also stale warnings, lost replies, and a caretaker inviting or withdrawing people who already have accounts.
- **The page:** double presses on "Save", random steps on six screens, odd addresses, long names, markup in a reason, and a phone's width.
- **The clock:** each day of a year in every time zone.

Each case below starts on Monday, March 1, 2027, at 9:00, with the usual rules, Washer 1 (40 minutes), Washer 2 (50) and Dryer 1 (60).

### Bugs, worst first
**1. Wet clothes are stranded for the old times of a later load, which the same change then moves away.**
- *Input:* Ann has Washer 1 9:05–9:45 and Dryer 1 9:45–10:45. Bo has Washer 2 9:40–10:30 and Dryer 1 10:45–11:45. The caretaker adds Dryer 2 (60), closed until 10:30. At 9:42 they change Dryer 1 to 65 minutes.
- *Right answer:* Ann gets Dryer 1 9:45–10:50 and Bo gets Dryer 2 10:30–11:30, with no warning. NOTES.md says that a drying "moves if a dryer is free in time", and that a load takes the old times of a later one if it has no other place. Bo isn't bumped, since he has to move anyway.
- *What it did:* It warned that Ann's load has "no way to finish", moved Bo to Dryer 2, marked Ann "Needs help", and told her that her load couldn't be moved. Nobody else had Dryer 1 all day. Saving Washer 1 unchanged then gave her 9:45–10:50.
- *With one dryer and a closure:* Take the same two loads, no Dryer 2, and a longest wait of 90. The caretaker closes Dryer 1 9:45–10:50. Saved at 9:39, Ann gets 10:50–11:50 and Bo 11:50–12:50. Saved at 9:40, as Bo's wash starts, Ann is stranded and Bo gets 10:50–11:50, though she started first and both would still fit.

**2. "Needs help" goes early, with no notice, if the room opens again during the cycle.**
- *Input:* Ann has Washer 1 9:05–9:45 and Dryer 1 9:45–10:45. At 9:10 the caretaker changes the opening time to 9:30, and agrees to the warning. Ann looks at her card at 9:30.
- *Right answer:* It says "Needs help" until 9:45. NOTES.md says that "each reason lasts until the booked end of the wash or drying that it's about".
- *What it did:* It said "Washing, 15 min left", while her only notice still told her to ask the caretaker for help. A drying does the same: with the opening changed to 10:00 at 9:50, the mark goes at 10:00 and not 10:45.

**3. A new end for a closure warns and tells again about a load that it has already stranded.**
- *Input:* Ann has the same load. At 9:10 the caretaker closes the room 9:30–9:40 and agrees to strand her. They then change its end to 11:00.
- *Right answer:* It's saved with no second warning or notice. NOTES.md says that each closure takes its own, "and a new reason or end for the same one doesn't".
- *What it did:* It gave the same warning again, and Ann got a second "Your load has begun and couldn't be moved". The closure now reaches her drying too, so the owner may prefer this, and then it's NOTES.md that's wrong.

**4. On the schedule, a short booking's times are cut through their letters.**
- *Input:* Set Washer 1 to 30 minutes and Washer 2 to 25, book a load on each, and open the schedule.
- *Right answer:* The line is shown whole or left out, as the owner asked for a closure's mark.
- *What it did:* The 30-minute block loses the foot of its times, and the 25-minute one shows only their top half, which can't be read.

### For the owner to decide
I saw each of these. They may be deliberate, but could hurt someone.
- **A drying that's put off can be brought forward to the next minute, too late to put it off again.** With a longest wait of 30, at 9:44 Ann puts her 9:45 drying off to 10:15. The caretaker then changes Dryer 1 to 55 minutes. She gets 9:45–10:40, though 10:15 was still free, and from 9:45 "Running late" is gone. So the first open question's "can put it off again" may hold for under a minute. Lowering the wait to 25 also moves her to 9:45, where NOTES.md says that the caretaker has to wait.
- **A warning of over six loads can be agreed to for other loads.** The caretaker is warned of six of Ann's "and 1 more", which is Bo's. Bo gives his back, and Cy books for March 9. "Save anyway" cancels Cy's load with no new warning.
- **"Running late" can hold machines past the last day that can be booked.** In a room that's always open and books one day ahead, 100 choices took a load to March 5. That's the second open question.
- **After midnight, today's schedule doesn't say that a load needs help if it began yesterday.** Ann's wash starts at 23:40, and her dryer breaks at 0:05. The caretaker's list for today has no row for her, so no mark and no "Cancel".
- **A neighbor's giving back doesn't help a stranded load.** Ann stays on a broken Dryer 1 after Bo has freed Dryer 2 in time, and nobody is told that it's free. The owner has settled this once.

## 2027-01-08, a second review, at 0ec70a2
Two more bugs. The first costs a neighbor their load, and the second is small. The code hasn't changed since the review above, so its four still stand. I found no double booking, lost booking, panic or leak.

### What I tried
- **The built server's data:** a folder saved by a build from before closures and "Running late", which upgraded whole. Then each of its files cut in half, with a bit flipped, and missing. The server either refused to start, or had all of the loads.
- **Mail, through a small SMTP relay:** a reason in Japanese that holds SMTP commands, addresses that aren't ASCII, and refusals. In a scene, a relay that's down for one day and for three.
- **Scenes:** changes made while a load is already stranded, changes that both move and strand one, and a washer removed while its load dries. Also two admins disabling or demoting each other at once, joining with an address that's invited or taken, and the old names that browsers give for time zones.
- **The page:** a machine removed while its closure is being typed, a reason typed for one load and then another's dialog, a caretaker demoted with the schedule open, and a tab that's hidden or offline for 50 minutes. Also dark mode, printing, 320 pixels, and a device in another language and zone.

I didn't try backups, or a relay with TLS or a login. The cases start as those above do.

### Bugs, worst first
**1. A neighbor is bumped for wet clothes, so making a machine quicker cancels their load.**
- *Input:* There's also a Dryer 2 (60). Ann has Washer 1 9:05–9:45 and Dryer 1 9:45–10:45. Bo has Washer 2 9:10–10:00 and Dryer 2 10:00–11:00. At 9:06 the caretaker marks Dryer 1 out of order, and agrees to strand Ann. Bo keeps his load. They then change Washer 2 from 50 minutes to 45.
- *Right answer:* There's no warning. Bo gets Washer 2 9:10–9:55 and Dryer 2 9:55–10:55, as he does if Ann isn't stranded, and Ann stays as she was. NOTES.md says that "no neighbor is bumped for wet clothes", which the owner has confirmed in a ticket. README.md says that "a cycle that's up to 30 minutes shorter cancels none".
- *What it did:* It warned "This cancels 1 load that can't be moved", and named Bo. Once that was agreed to, Ann got Dryer 2 9:45–10:45, and Bo was told "Your load on Mon, Mar 1 at 9:10 AM was canceled. Washer 2 now takes 45 minutes." A change to 49 minutes cancels it too.
- *With no warning:* Change Dryer 2 to 55 minutes instead. Ann gets it at 9:45, and Bo's wash is put off from 9:10 to 9:35, four minutes before it's due. If Ann isn't stranded, he keeps 9:10.
- *The other reading:* NOTES.md also lets a load take "the old times of a later one" if it has no other place. But that's said of the loads that a change displaces, and this change took nothing from Ann. If the owner wants it to cover her, the two sentences quoted above have to change.

**2. Two machines can have names that differ only in spacing.**
- *Input:* Add a washer called "Washer1". Or paste "Washer 1" with a zero-width space (U+200B) at its end.
- *Right answer:* "There's already a machine called Washer 1." NOTES.md says that no two have the same name, "whatever its case or spacing".
- *What it did:* It added each of them. The second has nothing visible to tell it from Washer 1, and residents find their machine by its name.

### For the owner to decide
I saw each of these. They may be deliberate, but could hurt someone.
- **A notice's mail can be dropped, and only the log says so.** Ann's load was canceled while the relay answered "552 mailbox full". That mail was given up after one try, along with an earlier notice that was waiting to share it. Neither came once the mailbox had room, though a later notice did. A relay that's down for over three days loses mail too. The notice still shows in the app, but NOTES.md says that each "is mailed to them too".
- **The latest notice can say that a load "couldn't be moved" just after its drying was.** Ann has Washer 1 9:05–9:45 and Dryer 1 9:45–10:45. At 9:10 the room is closed 9:30–9:55. She's told that her drying is now at 9:55, and then "Your load has begun and couldn't be moved", which is only true of its wash.
- **The notice for a stranded load doesn't say which load.** With two loads washing when the room is closed, Ann gets the same words twice, with no machine or start in them. Notices of a move or a cancellation give the load's start.
- **A stranded load vanishes at its drying's booked end, though it was never dried.** With a longest wait of 120, Dryer 1 breaks at 9:10. A dryer that's added at 10:44 takes Ann's clothes. One that's added at 10:45 doesn't, with an hour of the wait left. Whatever the wait, from 10:45 she has no card, the caretaker's list has no row, and nobody is told.
- **A printed schedule stops where the chart's scrolling does,** which was 3:00 PM in a window 800 pixels high. The rest of the day is left off the chart.
