# Notes

## Open questions
Each says what the app does for now.

- **If a dryer is repaired after a stranded drying's start, should that drying get a whole new cycle?** It doesn't, since a drying on a working dryer never moves once its start has passed. Its owner is told that it can go ahead as booked, though less than a cycle of that time is left.
- **Should a load whose washer broke still need help once its wash's time is over?** It doesn't, since the app can't tell whether the clothes got washed. Its card goes on to the drying.

## Rules that always hold
### Loads
1. A wash and its drying are booked together or not at all, and are given back together. Nobody can give back only the drying.
2. Drying never starts before its wash ends, even when it's moved.
3. Wet clothes never wait for their dryer longer than the caretaker allows, even when their drying is moved.
4. No machine is booked for two loads at once, even when two neighbors confirm at the same moment.
5. A wash is booked on a working washer and a drying on a working dryer, each for one whole cycle, while the room is open, and never in the past. No later change to the machines or the hours makes that untrue of a load that hasn't begun.
6. A resident gets exactly the plan that they confirmed, or nothing.
7. Nobody books in someone else's name, or more loads than the caretaker allows.
8. Only its owner or a caretaker can give a load back or move it. If it wasn't the owner, the owner is told, with a notice for each load.
9. A wash that has begun never moves, and nor does a drying that has begun on a working dryer, or one that's over.
10. No load is given back or canceled during one of its cycles, unless the person has said that this machine is empty.

### People
| Who | May see | May do |
|-|-|-|
| A visitor | The sign-in form | Join, with a code that's mailed to them |
| Someone who is waiting to be let in | Their own account | Change their name, apartment and password |
| A resident | The machines, the hours, when each machine is taken, and their own loads and notices | Book loads, and give their own back |
| A caretaker | Also who has each load, and everyone's name, apartment and email address | Also set up the machines and the room, cancel a load, and let in, invite or disable residents |
| An admin | The same as a caretaker | Also give roles, and disable caretakers and other admins |

Neighbors never see who has a machine, since that says when someone is home.

## Other rules
- All times are on the room's clock, wherever the reader's device is. If the room's time zone changes, each load keeps its instant, and its owner is told to check its time. If that change moves or cancels a load, it's named by its old time.
- When the clocks change, a time that they skip means the moment of the jump, and one that they repeat means the first time. But once they've gone back, a resident who asks for a time that's ahead again gets the second.
- The earliest run is the one whose wash starts first. Of those, it's the one that's done first.
- A plan starts no sooner than the next five-minute mark. A time earlier today means "as soon as possible", and an earlier day is refused.
- Loads that don't fit on the chosen day go on to the next day that has room, and the plan says so. If one doesn't fit on any day that can be booked, there's no plan. On the last of those days it has to be done by midnight, even if the room stays open.
- A plan holds nothing until it's confirmed.
- One booking may start the minute that another ends, so a cycle's length should include loading and unloading.
- A closing time that isn't after the opening time is on the next day, so 12:00 AM to 12:00 AM is all day.
- A load can be given back until it's done. Until then it counts toward its owner's limit.
- During a load's wash or drying, whoever gives it back or cancels it is asked whether that machine is empty, even if it's out of order. Going ahead frees the whole load. If that cycle began after the dialog was opened, nothing is changed, and they're asked then. Before the wash, and between wash and drying, nothing extra is asked. The dialog never lists a run that's over.
- A shorter longest wait applies to loads that are already booked, which are moved or canceled. If a load that has begun would break the new limit, the caretaker has to wait until its drying has started.
- When a caretaker's change leaves a load without its machine, its hours or its wait, the load moves to the earliest run that starts at most 30 minutes later. Loads move one at a time, in order of their starts, and one takes the old times of a later one only if it has no other place. One that still fits is never moved, even if that would save another. If there's no run at all it's canceled, but only after the caretaker has been warned and has agreed. A warning names the first six, and counts the rest.
- Such a change never cancels a load that has begun, or alters a cycle that's running. Its drying moves if a dryer is free in time. It's *stranded* if it has to stay on a machine that's out of order, if the room will close before it's done, or if its drying is too short for the dryer's new cycle. The caretaker has to agree to a warning that says whose it is. It keeps its booking, and its owner is told of each of those once.
- A drying on a dryer that's out of order isn't running, even once its start has passed. Like one that hasn't started, it moves to the earliest whole cycle of a working dryer, from the next minute, within the longest wait.
- A stranded drying gets another try whenever a caretaker adds or edits a machine, changes the room, cancels a load or disables someone. Stranded loads get a dryer in order of their starts. No neighbor is bumped for wet clothes, and a neighbor's giving back moves nobody.
- While a load is stranded, its card and its row in the caretaker's list say "Needs help" and why, with no countdown or progress bar. If a caretaker's change ends that without moving the load, the mark goes, and its owner is told once that it can go ahead as booked. Otherwise each reason lasts until the booked end of the wash or drying that it's about.
- Lowering the number of loads, or of days that can be booked, cancels nothing.
- A machine can't be removed while it has loads to come. No two machines have the same name, whatever its case or spacing.
- Disabling someone cancels their loads that haven't begun. Turning a newcomer away disables them, unless they've been let in meanwhile.
- A notice stays on its reader's first screen until they dismiss it, and is mailed to them too. Notices that haven't gone out yet share one mail, oldest first, so the latest news always comes last.
