# Notes

## Open questions about the spec
- **When does a hall need an item?** We take it that a hall needs all of its own items during each of
  its lectures. Spares belong in a room with no lectures, such as a store. A cupboard inside a hall
  is a room of its own, 0 seconds away.
- **Does "time to return it" count on a technician being free?** The spec has no shifts, so yes. It
  is the walk home and five minutes to unplug and set up, for each item by itself.
- **What if a lecture is booked in a hall whose item is already out?** The timetable wins: the
  booking is accepted and the item is called back, even from a lecture in progress.
- **What is a "replacement"?** We take it to be a substitute that's fetched ahead of a lecture whose
  hall's own item is broken, as when it broke while it was lent out.

## Rules that must always hold
1. Nothing is borrowed unless there is time to return it before its own hall needs it.
2. Every proposed substitute connects, through adapters that work and aren't promised elsewhere.
3. Each item is in exactly one room or one technician's hands.
4. Every item that's away from its own hall has a return job.
5. Two technicians never hold the same job, and nobody is recorded as carrying what they didn't pick up.
6. A lecture that will be short of equipment is shown to the supervisor as at risk.
7. Only a supervisor changes the rooms, the timetable, the inventory or the accounts.
