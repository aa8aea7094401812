# Notes

## Rules that always hold
### Loads
1. A wash and its drying are booked together or not at all, and are given back together. Nobody can give back only the drying.
2. Drying never starts before its wash ends, even when it's moved.
3. Wet clothes never wait for their dryer longer than the caretaker allows, even when their drying is moved.
4. No machine is booked for two loads at once, counting the bookings that stranded loads keep, even when two neighbors confirm at the same moment.
5. A wash is booked on a working washer and a drying on a working dryer, each for one whole cycle, while the room is open, and never in the past. No later change to the machines or the hours makes that untrue of a load that hasn't begun.
6. A resident gets exactly the plan that they confirmed, or nothing.
7. Nobody books in someone else's name, or more loads than the caretaker allows.
8. Only its owner or a caretaker can give a load back or move it. If it wasn't the owner, the owner is told, with a notice for each load.
9. A wash that has begun never moves, and nor does a drying that's over. One that has begun moves only if its dryer is out of order or in a closure of its own, or was until that very change.
10. No load is given back or canceled during one of its cycles, unless the person has said that this machine is empty.
11. Nothing is booked or moved into a closure of its machine or the room, and no load that hasn't begun is left in one.
12. No closure cancels a load that has begun, or cancels or strands any without the caretaker's agreement and a notice to its owner.
13. Only its owner puts a load off with "Running late", and doing so changes no other load.
14. One choice in "Running late" puts a load off once, or leaves it exactly as it was.
15. No load is canceled or moved to make room for a drying that had lost its place before the change.
16. A caretaker's change leaves no drying stranded that may still move and has a dryer free in time.

### People
| Who | May see | May do |
|-|-|-|
| A visitor | The sign-in form | Join, with a code that's mailed to them |
| Someone who is waiting to be let in | Their own account | Change their name, apartment and password |
| A resident | The machines, the hours, the closures, when each machine is taken, and their own loads and notices | Book loads, and put off or give back their own |
| A caretaker | Also who has each load, and everyone's name, apartment and email address | Also set up the machines and the room, add, change or remove closures, cancel a load, and let in, invite or disable residents |
| An admin | The same as a caretaker | Also give roles, and disable caretakers and other admins |

Neighbors never see who has a machine, since that says when someone is home.

## Other rules
### Times
- All times are on the room's clock, wherever the reader's device is. If its time zone changes, loads and closures keep their instants, and a load's owner is told to check its time. A load that this moves or cancels is named by its old time.
- When the clocks change, a time that they skip means the moment of the jump, and one that they repeat means the first time. But once they've gone back, a time that's ahead again means the second.
- A closing time that isn't after the opening time is on the next day, so 12:00 AM to 12:00 AM is all day.
- A cycle may start the minute that another cycle or a closure ends, and end the minute that one starts. So a cycle's length should include loading and unloading.

### Booking and giving back
- The earliest run is the one whose wash starts first. Of those, it's the one that's done first.
- A plan starts no sooner than the next five-minute mark. A time earlier today means "as soon as possible", and an earlier day is refused.
- Loads that don't fit on the chosen day go on to the next day that has room, and the plan says so. If one doesn't fit on any day that can be booked, there's no plan. On the last of those days its wash has to start before midnight. It may finish, and be dried, after midnight while the room is open.
- A plan holds nothing until it's confirmed.
- The limits on loads and on days apply only to new bookings. Lowering them cancels nothing, and "Running late" or a caretaker's change can take a load past the last day.
- A load can be given back until it's done. Until then it counts toward its owner's limit.
- During a load's wash or drying, whoever gives it back or cancels it is asked whether that machine is empty, even if it's out of order. Going ahead frees the whole load. If that cycle began after the dialog was opened, nothing is changed, and they're asked then. Before the wash, and between wash and drying, nothing extra is asked. The dialog never lists a run that's over.

### Running late
- A resident can put a load off by 10, 20 or 30 minutes, as often as they like, counting from its latest times. Before the wash starts, that puts off the start of the wash, and of any drying, by exactly that much. From then until the drying starts, it puts off the drying alone, within the longest wait. The time that's left behind is free at once, and no notice is sent.
- It isn't offered, and is refused, once the load's last cycle has started, or while the load says "Needs help".
- Each cycle keeps its machine if it can. Otherwise it takes a whole cycle of the first listed one that will do, with the washer chosen first. A washer will only do if it ends by the drying's new start, and within the longest wait of it.
- If the hours, a closure or another load is in the way, the resident is told why in a sentence, which names no neighbor.
- If the load has moved since the choices were opened, even if it has moved back, or one of its cycles has started, nothing changes, and they're asked afresh.

### When a caretaker changes a machine, the room or a closure
- A load that hasn't begun, and is left in a closure or without its machine, its hours or its wait, moves to the earliest run that starts at most 30 minutes later. If there's none, it's canceled.
- A load that has begun is never canceled, and a cycle that's running is never altered. Its drying moves if a dryer is free in time. It's *stranded* if it has to stay on a machine that's out of order or in a closure, if the room will close before it's done, or if its drying is too short for the dryer's new cycle. It then keeps its booking.
- A load that still fits is never moved, even if that would save another. So time that's freed moves no load back, and restores none that was canceled.
- Displaced loads move one at a time, in order of their starts, and one takes the old times of a later one only if it has no other place.
- The caretaker has to agree to a warning that says whose loads are canceled, and whose are still stranded once the moves are made.
- A shorter longest wait is refused only if a load that has begun would break it and can't be moved. The caretaker then has to wait until that drying has started.

### Which wet clothes get a dryer, and when
- **Which may move.** A drying may move until it's running. It isn't running while its dryer is out of order or in a closure of its own, even once its start has passed. A closure of the room, or one that's still to come, doesn't stop it.
- **When.** A drying that doesn't fit gets a try whenever a caretaker adds, edits or removes a machine, changes the room or a closure, cancels a load or disables someone, and again whenever that moves another stranded one. Nothing else gives it one: not a neighbor's giving back or running late, and not a closure's running out, after which a drying whose start has passed counts as running.
- **After a repair.** When a caretaker repairs or reopens its dryer after its start, a drying gets one try at a whole new cycle. Reopening the room gives none.
- **Where to.** It gets the earliest whole cycle of any working dryer, from the next minute, within the longest wait. If its owner put it off after the wash began, it gets the earliest from the start that they last chose, or else the latest before that. Older releases didn't save that start, so a choice that was made in one doesn't count.
- **In what order.** The loads that a change displaces go first. Dryings that had lost their place before it then get the time that's left free, in order of their loads' starts. One that's running hasn't lost its place, even if its load says "Needs help".
- **At whose cost.** A displaced drying with no other place may take the old time of a later displaced one whose wash has begun, but only if that one then gets a dryer in its own turn. The old times of a load that hasn't begun count as another place, and so does a time before the start that its owner chose. The app tries just the best cycle over each later load's time, and doesn't search every arrangement.

### "Needs help"
- While a load is stranded, its card and its row in the caretaker's list say "Needs help" and why, with no countdown or progress bar.
- Each reason takes one warning and one notice. Each closure is a reason of its own, and counts again if it's changed to reach another of the load's cycles, but not for any other new end or wording.
- A reason lasts until the booked end of the wash or drying that it's about, even if it's a closure that runs out first. So a load whose washer broke goes on to its drying, since the app can't tell whether the clothes got washed. But a mark for the weekly hours goes, with no notice, once the room is open for the rest of the cycle.
- Repairing or reopening a dryer also ends the mark of a closure that has run out, but not of one that's on or still to come.
- If a caretaker's change ends the last reason without moving the load, its owner is told once that it can go ahead. That notice says "as booked" until its drying's start. From that minute on it says how many minutes are left, and, after a repair, that it couldn't get a whole new cycle.

### Closures
- A closure covers one machine or the whole room, from a day and time until a later one, and has a reason of 1 to 100 characters. Closures may overlap. While a machine's own closure is on, that machine counts as out of order.
- A start earlier today means this minute, and an earlier day is refused. The end must be still to come, on a day at most 365 days after today.
- Caretakers see the closures that aren't over, in order of start. They can remove one, or change its times and reason, but not its start once it's on. One that's over can't be changed or removed. Shortening or removing one frees its time at once.
- A closure runs out by itself, with no notice. "Out of order" is separate, and has no end.
- A notice that a closure causes says what's closed, until when, and why.

### Machines, people and notices
- A machine can't be removed while it has loads to come. Removing one removes its closures.
- No two machines have the same name, whatever its case or the number of spaces between its words. "Washer1" and "Washer 1" are different names.
- Disabling someone cancels their loads that haven't begun. Turning a newcomer away disables them, unless they've been let in meanwhile.
- A notice stays on its reader's first screen until they dismiss it. Notices that haven't been mailed yet share one mail, oldest first, so the latest news always comes last.

### What the screens show
- The first screen and the booking screen list the closures that are on, or that begin on a day that can be booked.
- "The room right now" says what's closed, why and until when, counting on through closures and closed hours that touch. It gives a date where that's over six days off. "Open until" and "Free until" stop at the next closure. A machine that's both closed and out of order says "Out of order".
- The schedule marks each closure on the machines that it covers, within the hours that it draws, and lists all of that day's above the chart.
- A booking or a closure's mark on the schedule shows only the lines that fit in it whole. For a booking, that's first whose it is, and then its times.
