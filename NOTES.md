# Notes

## Rules that must always hold
1. Nothing is borrowed, whole or as a stopgap, unless it can be home and set up before its own hall needs it.
2. Every proposed substitute connects, through adapters that work and aren't promised elsewhere.
3. Each item is in exactly one room or one technician's hands, and nobody is recorded as carrying what they didn't pick up.
4. Every item that's away from its own hall has a return job.
5. Two technicians never hold the same job. It goes straight from one person to another only by a handover that its holder or a supervisor asked for, and is then never open in between, or planned afresh for that.
6. A lecture that will be short of equipment is shown to the supervisor as at risk. That includes one that has only stopgaps, with the moment that its cover ends, and one whose return is late, by itself or in a pair, whoever holds or carries it.
7. No fetch is offered for a lecture, or said to be coming for it, if it's only for a later one, or if a part that's still to be collected can't arrive before the lecture ends.
8. `no_substitute` is never given while one room has all the parts of a substitute that's free, can be spared, and can be fetched in time.
9. An unclaimed stopgap never costs a lecture a whole substitute, and an unclaimed second fetch never costs it a substitute or a stopgap.
10. No lecture loses a claimed or delivered substitute because its broken item is removed or given away.
11. Only a supervisor changes the rooms, the timetable, the inventory or the accounts. There's always an enabled one, even if two disable each other at the same moment.

## Other rules
### Rooms and faults
- A hall needs all of its own items during each of its lectures, so spares belong in a room with none, such as a store. A cupboard inside a hall is a room of its own, 0 seconds away.
- The timetable wins. A lecture can be booked in a hall whose item is out, and the item is called back, even from a lecture in progress.
- A room can't be removed (`in_use`) while it has items or coming lectures, or while a carried item's walk home is timed from it. That includes the room where an item was picked up for a fetch.
- Anyone who's logged in may report any item, even one that's missing from its room. A second report changes nothing. A fault's `substitutes` are those for all of its hall's lectures, apart from a claimed one that can no longer reach any.

### Choosing a substitute
- A substitute is of the broken item's kind, and ends in its plug. An adapter works in one direction, and a broken one is replaced by one or more others.
- Lectures in progress choose first, and then the next to start. Between two of those, a streamed one goes first, and then the one whose broken item's id sorts first. Every lecture has its turn at whole substitutes, then at stopgaps, and then at second fetches.
- The nearest substitute is the one whose farthest part is nearest. Ties lean toward fewer parts, and then the lender that's needed last. It's proposed only if a round trip to each of its rooms fits before the lecture ends. Otherwise the nearest room that has a whole one lends, with the same ties.
- A replacement is a substitute that's fetched ahead of a lecture whose hall's own item is broken, as when it broke while it was lent out.
- A loan is kept on for its hall's next lecture if its lenders can spare it. It keeps that `lent_until` if the lecture is canceled, though it ends with the last lecture that it reaches.

### Fetches
- A job that nobody has claimed is planned afresh at every change, and may change or vanish. A claimed job keeps its items.
- Apart from a second fetch, an unclaimed fetch is for the first lecture that no other loan covers, that has no other open fetch for the item, and whose end its round trips beat. That lecture decides its place in the list.
- A fetch covers its own lecture, and the later ones that its loan lasts through. It's the stopgap of one that its loan ends partway through. An earlier lecture is treated as if there were no such job, so it can get one of its own.
- A claimed fetch is timed as the walk from the farthest room that has a part to collect, plus a round trip to each other such room. It can reach a lecture only if that walking, begun now, would be over before both the lecture and the loan end.
- A claimed fetch follows its lecture when that's moved, if it stays in the hall and starts before the loan ends. Once the lecture is over, canceled, moved otherwise or out of reach, the fetch passes with its technician to the first later one that it can reach, even as a stopgap, or is called off. The lecture that it left is planned afresh.
- A pickup is refused as `too_late` if the rest can't reach the hall from that room before the loan ends. Starting from a farther room may still work.
- A loan ends early if a part breaks, is removed or is found elsewhere, if no walkway leads home, if the hall's own item is mended and is then at home, removed or given away, if the lecture is canceled, or if its fetch is called off. A technician who was carrying its parts then has their return jobs.
- A handover is refused with 404 if the job is gone or called off. Then come `not_yours`, `unknown_technician` and `carrying`, in that order. The name is matched as at login, whatever its case. Handing a job to its own holder succeeds even after a pickup, and changes nothing.
- While changes can't be saved, the clock still counts. An unclaimed fetch that goes out of reach is hidden. A claimed one is shown for the right lecture or hidden, but its parts aren't freed. A lecture whose job can't be saved yet is `not_yet_planned`.

### Stopgaps and second fetches
- A stopgap ends two minutes before the earliest `leave_by` that its parts would have from the borrowing hall. Those minutes never come out of an earlier lecture that it can last through.
- A stopgap's use runs to its end from the latest of its arrival, the lecture's start, and the end of any stopgap that the lecture already has for that item. A fetch arrives after a round trip to each of its rooms.
- In its turn at stopgaps, a lecture keeps on the earlier lecture's loan that stays longest, and then gets one open fetch at most, each only if it gives ten minutes' use.
- Of the stopgaps that lie in one room, the one with the most use is offered, then the nearest, then as for any substitute. If no room has one, it's the nearest substitute whose parts could each give ten minutes, if they still do together. Should that last the lecture, it's lent whole.
- An unclaimed stopgap follows the clock. It's withdrawn once it can't give ten minutes, and gives way to a nearer one once that gives as much use.
- A claimed or delivered loan becomes a stopgap if it's cut short, or if a lecture is moved or lengthened so that it ends partway through. A stopgap's end follows the timetable and the walkways, earlier or later, even if its lecture opts out, and it becomes whole if it can. If its lecture is canceled or shortened, `lent_until` goes back to the end of the last lecture that it reaches.
- The ten minutes matter to a claimed fetch only when a change brings its end forward, to before its lecture's. It's then called off unless it would still give them after its remaining walk, which is at least the whole way from each room where a part in hand was picked up. Of the lecture's other stopgaps, only those that ended before it count.
- A stopgap ends, or its fetch is called off, as soon as a delivered substitute for that item will stay longer.
- For a second fetch, the first is timed as a round trip to each room that still has a part to collect, even if it's claimed. The second is chosen as a stopgap is, and has to give ten minutes' use even if it's lent whole.
- An unclaimed second fetch is one of its fault's `substitutes`, but covers no lecture and isn't kept on. It may use an item that has an open return, and whichever job is claimed first has the item. Once it's claimed it's a loan like any other. If it's whole, an unclaimed first fetch is then withdrawn, and a claimed one goes on.

### Returns
- Each borrowed item has its own return job, from the moment that it's collected. That can be claimed once the item is delivered, and collected once the loan ends. Until it's claimed, the item can be lent on from where it is.
- A claimed return is offered afresh if a supervisor finds its item in another room, or gives it another home before it's collected. Finding a part elsewhere doesn't release the returns of its loan's other parts. A part that breaks keeps its own return claimed.
- A late return puts its hall's lecture at risk, even if the item is still on loan. From its pickup for a fetch until it's put down, even if that's called off, an item's walk home is the longer of those from where it was picked up and from the borrowing hall. With no way from either one, it's late. Its loan's end goes by the hall alone.
- Two returns clash if they're of working items to different homes, one person holds both, neither is late by itself or still being fetched, and neither order gets both set up in time. The first sets off now, or at its `lent_until` if that's later, and takes its walk and five minutes. The second takes the walk between the homes and five minutes, whenever its own loan ends. With no way between the homes, they clash.

### Risks
- A broken item's hall has all of its lectures at risk. But a lecture that a delivered substitute will last through is never at risk for that item, even if its return is late or clashes.
- A clash is a risk only for the next lecture in each return's home, and only if there's no other reason.
- If a lecture has only stopgaps for a broken item, the one that stays longest gives the reason. Between two that stay as long, a delivered one goes before a claimed one.
- If a hall's item is mended but not yet home while a stopgap stands in, the risk has its return's reason, with `covered_until` added. If the return is claimed and in time, the lecture isn't at risk.

### Accounts
- Disabling an account ends its sessions and frees its jobs, but what that person was carrying stays recorded in their hands. Enabling it lets them return that. Their old tokens stay dead, and their freed jobs aren't given back. Enabling an enabled account changes nothing.
- Someone whose password is set by a supervisor keeps their jobs, and stays disabled if they were. No supervisor's password can be set that way, so that none can act as another.
