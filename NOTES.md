# Notes

## Open questions about the spec
- May a second fetch use an item that has an open return job? It does, as any loan may. That return stays open until the second fetch is claimed, and whichever of the two is claimed first has the item.
- May the room where an item was picked up for a fetch be removed while that's in hand? It gets `in_use`, as the borrowing hall does, since the item's walk home is timed from both.
- Should the other parts' returns also be released when a part of a delivered loan is found in another room? They aren't, since the ticket names only a part that's broken or removed. So a claimed return can still send a working microphone home then.
- Is a lecture `returns_clash` if a delivered substitute will last through it? It isn't, just as it's never `return_late`. The other return's lecture still is.

## Rules that must always hold
1. Nothing is borrowed unless there is time to return it before its own hall needs it.
2. Every proposed substitute connects, through adapters that work and aren't promised elsewhere.
3. Each item is in exactly one room or one technician's hands.
4. Every item that's away from its own hall has a return job.
5. Two technicians never hold the same job, and nobody is recorded as carrying what they didn't pick up.
6. A lecture that will be short of equipment is shown to the supervisor as at risk.
7. Only a supervisor changes the rooms, the timetable, the inventory or the accounts.
8. No job is offered for a lecture that it can't reach before the end.
9. The supervisor is never told that a substitute is coming for a lecture when it's only being fetched for a later one.
10. The supervisor is never told that a substitute is on its way when a part that's still to be collected can't arrive before the lecture ends.
11. `no_substitute` is never given while one room has all the parts of a substitute that's free, can be spared, and can be fetched in time.
12. There's always an enabled supervisor, even if two disable each other at the same moment.
13. A lecture that has only stopgaps is always shown as at risk, with the moment that its cover ends.
14. No lecture goes without a whole substitute because an unclaimed stopgap has the parts.
15. Every stopgap can be home and set up before its own hall needs it.
16. A job that's handed over is never open in between, and is never planned afresh because of the handover.
17. A job goes straight from one person to another only by a handover that its holder or a supervisor asked for.
18. A second fetch that nobody has claimed never costs any lecture a substitute or a stopgap.
19. No lecture loses a claimed or delivered substitute because its broken item is removed or given away.
20. A lecture is shown as at risk whenever its return is late, by itself or in a pair, whoever holds or carries it.

## Other rules
- A hall needs all of its own items during each of its lectures. Spares belong in a room with no lectures, such as a store. A cupboard inside a hall is a room of its own, 0 seconds away.
- The time to return an item is its walk home and five minutes to unplug and set up, for each item by itself. It counts on a technician being free.
- The timetable wins. A lecture can be booked in a hall whose item is out, and the item is called back, even from a lecture in progress.
- A replacement is a substitute that's fetched ahead of a lecture whose hall's own item is broken, as when it broke while it was lent out. A late return gets none unless the missing item is reported as a fault.
- A substitute has to be of the broken item's kind, and end in the broken item's plug. An adapter works in one direction. A broken adapter is replaced by one or more others.
- The substitute chosen is the one whose farthest part is nearest. Ties lean toward fewer parts, and then the lender that's needed last.
- Nothing is proposed unless a round trip to each of its rooms fits before the lecture ends. If the nearest substitute doesn't, one whose parts all lie in one room is offered: the nearest such room, then the fewest parts, then the lender that's needed last.
- Lectures in progress are served first, and then the next to start. Between two of those, a streamed one goes first, and then the one whose broken item's id sorts first. Each takes its nearest substitute, even if that leaves a later one with none.
- A job that nobody has claimed is planned afresh at every change, and may change or vanish. The reply to a claim says what to fetch. A claimed job keeps its items.
- A claimed fetch or return, even one that's `waiting`, can be handed to an enabled technician or supervisor, who then holds it as if they had claimed it. The name is matched as at login, whatever its case.
- A handover is refused with 404 if the job is gone or called off, even by the clock while changes can't be saved. Then come `not_yours`, `unknown_technician` and `carrying`, in that order.
- A job can't be handed over once any of its items has been collected (`carrying`), since the colleague hasn't picked that up (rule 5). Handing it to its own holder still succeeds, and changes nothing.
- A lecture in progress doesn't take what's claimed or delivered for a later one, though that may sit in an empty hall for an hour.
- Apart from a second fetch, an unclaimed fetch job is for the first lecture that no other loan covers, that has no other open fetch for the item, and whose end its round trips beat. That lecture decides its place in the list. If it goes out of reach while changes can't be saved, the job is hidden until they can.
- A claimed fetch with a part still to collect is timed as the walk from the farthest room that has one, plus a round trip to each other such room. It can reach a lecture only if that walking, begun now, would be over before both the lecture and the loan end. One whose parts are all collected isn't timed, unless its end is brought forward.
- A claimed fetch stays with its lecture until that ends, is canceled or is out of reach, by the clock alone or after any change. It then passes to the first later lecture that it can reach, with the same technician, or is called off. The lecture that it left is planned afresh. While changes can't be saved, it's still shown for the right lecture or hidden, but its parts aren't freed.
- A claimed job follows its lecture when that's moved, so long as it's in the same hall and starts before the loan ends. Otherwise the lecture counts as canceled.
- A job can pass to a later lecture that its loan won't last through, if that starts before the loan ends. It's then that lecture's stopgap.
- A fetch job covers its own lecture and later ones, if its loan lasts through them. Only their risks name it, and that of the lecture that it's a stopgap for. An earlier lecture is treated as if there were no such job, so it can get one of its own.
- A hall whose item is broken gets a job an hour before each lecture, for its next two lectures at most. A third is `not_yet_planned` until the first has ended, and so is a lecture whose job can't be saved yet. A loan is kept on for the next lecture if its lenders can spare it.
- A loan ends early if a part breaks, is removed or is found elsewhere, if no walkway leads home, if the hall's own item is mended and is then at home, removed or given away, if the lecture is canceled, or if its fetch is called off. A technician who was carrying its parts then has their return jobs.
- A pickup is refused as `too_late` if the rest can't reach the hall from that room before the loan ends. Starting from a farther room may still work.
- Each borrowed item has its own return job, from the moment that it's collected. That can be claimed once the item is delivered, and collected once the loan ends. Until it's claimed, the item can be lent on from where it is.
- A claimed return is offered afresh if a supervisor finds its item in another room, or gives it another home before it's collected. So are those of a delivered loan's other parts, when one is reported broken or removed before the loan ends. The broken part's own return stays claimed.
- A late return puts its hall's lecture at risk, even if the item is still on loan. A carried item is timed as if its whole walk were still ahead, so one that set off just in time shows as late until it arrives.
- From its pickup for a fetch until it's put down, even if the fetch is called off, an item's walk home is the longer of those from where it was picked up and from the borrowing hall. With no way from either one, it's late. That times its return and the risks, but not its loan's end. One that was already being carried in older data is timed from the hall.
- Two returns clash if they're of working items to different homes, one person holds both, neither is late by itself, and neither order gets both set up in time. The first sets off now, or at its `lent_until` if that's later, and takes its walk and five minutes. The second takes the walk between the homes and five minutes, whenever its own loan ends. With no way between the homes, they clash.
- A clash is a risk only for each return's own lecture, which is its home's next, and only if there's no other reason. Parts that are still being fetched don't count. Nothing is refused for it.
- A whole loan that was kept on for a lecture keeps its `lent_until` if that's canceled, though it ends with the last lecture that it reaches.
- A stopgap is a loan that ends partway through a lecture, two minutes before the earliest `leave_by` that its parts would have from the borrowing hall. Those two minutes never come out of an earlier lecture that it can last through.
- A stopgap's use runs to its end from the latest of its arrival, the lecture's start, and the end of any stopgap that the lecture already has for that item.
- Whole substitutes are planned first, for every lecture. Those still without then take turns in the same order. Each keeps on an earlier lecture's loan, the one that stays longest, and then gets one open fetch at most, each only if it gives ten minutes' use. A fetch arrives after a round trip to each of its rooms.
- The stopgap that's offered has all its parts in one room: the most use, then the nearest room, then the fewest parts, then ties as for any substitute. If no room has one, it's the nearest substitute whose parts could each give ten minutes, if they still do together. Should that turn out to last the lecture, it's lent whole.
- An unclaimed stopgap follows the clock. It's withdrawn once it can't give ten minutes, and gives way to a nearer one once that gives as much use.
- A claimed or delivered stopgap's end follows the timetable and the walkways, earlier or later. It becomes whole if its lenders can spare it to the lecture's end. If its lecture is canceled or shortened, `lent_until` goes back to the end of the last lecture that it reaches.
- A whole loan becomes a stopgap if it's cut short, or if a lecture is moved or lengthened so that it ends partway through.
- A change that brings a claimed fetch's end forward, to before its lecture's end, calls it off unless it would still give ten minutes' use after its remaining walk. That's at least the whole walk to the hall from each room where a part in hand was picked up. Otherwise the ten minutes don't matter once it's claimed. Of the lecture's other stopgaps, only those that ended before it count, so it isn't called off for the sake of its own relief.
- A lecture with a stopgap goes on looking for a whole substitute or a further stopgap. A stopgap ends, or its fetch is called off, as soon as a delivered substitute for that item will stay longer.
- Second fetches are planned last, in the same order. The first fetch is timed as a round trip to each room that still has a part to collect, even if it's claimed. The second is chosen as a stopgap is, from those that lie in one room and come at least ten minutes sooner. It has to give ten minutes' use, even if it's lent whole.
- An unclaimed second fetch is one of its fault's `substitutes`, but covers no lecture and isn't kept on. Once it's claimed it's a loan like any other. If it's whole, an unclaimed first fetch is then withdrawn, and a claimed one goes on.
- If a broken item has stopgaps but no whole substitute for a lecture, the one that stays longest gives the risk's reason. Between two that stay as long, a delivered one goes before a claimed one.
- If a hall's item is mended but not yet home while a stopgap stands in, the risk has its return's reason, with `covered_until` added. If the return is claimed and in time, the lecture isn't at risk.
- A lecture with `stopgaps` false is offered none, and none is kept on for it. One that's already claimed or delivered stays, and its end still follows the timetable.
- A fault's `substitutes` are those for any of its hall's lectures, as last saved, and don't say which. A claimed one that can no longer reach any is left out.
- A broken item's hall has all of its lectures at risk, apart from those that a delivered substitute will last through.
- Anyone who's logged in may report any item, including one that's missing from its room. A second report changes nothing.
- A supervisor may disable any account but their own. That ends its sessions and frees its jobs. What that person was carrying stays recorded in their hands, and its hall's lectures are at risk until a supervisor says where it is or enables them again.
- Enabling an account lets it log in again, and return what it was carrying. Its old tokens stay dead, and its freed jobs aren't given back. Enabling an enabled account changes nothing.
- A supervisor may set a lecturer's or a technician's password, which ends their sessions. They keep their jobs, and a disabled account stays disabled. No supervisor's password can be set that way, so that none can act as another.
- A room can't be removed while it has items or coming lectures, or while a carried item's walk home is timed from it. Finished jobs aren't kept, and a lecture is forgotten 30 days after it ends.
- Quotas: 500 rooms, 5,000 walkways of up to a day each, 5,000 items, 500 open faults, and 200,000 lectures with 5,000 in a room. Past one, a write gets 409 `over_quota`.
