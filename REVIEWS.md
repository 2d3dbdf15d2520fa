# Reviews

## 2027-01-09, at 474dc67
One bug was found. The program wasn't changed.

**Tried on the built server:** strangers and lower roles; repeats with an `idempotency-key`; 200 races
of two handovers; kills and restarts, also with a technician's or a disabled supervisor's name as
`SUPERVISOR_NAME`; names with accents, spaces and other cases; malformed ids, bodies and page markers;
lectures in the years 0 and 9999; README.md's example; and about 20 campuses at the quotas on rooms,
walkways, items and faults. **Tried in a copy of the random days:** 2,000 more days, timed to the second,
with walks of up to 20 minutes and lectures that are very short or have already begun. They all passed.

### Bug: a lecture isn't shown as at risk while its item is being carried from a far room
**Input.** The only walkways are A to B, 60 seconds, and B to C, 900. B's microphone `mic-b` is lying in
C, after a loan there or by `PUT /items/mic-b/room`. Optics is in progress in A for 50 more minutes, and
A's microphone is reported broken. Tom claims the fetch and collects `mic-b` in C. Straight after that,
Botany is booked in B, to start in 12 minutes.

**Right answer.** Botany is at risk with `return_late`, and the return shows a walk of 900 seconds. Tom
is 15 minutes from B and needs five more to set up, so Botany will go 8 minutes without its microphone.
NOTES.md says that a lecture that will be short is shown as at risk (rule 6), and that a carried item is
timed as if its whole walk were still ahead. The program does answer so if Tom hasn't collected it yet.

**What it did.** `GET /risks` doesn't list Botany, also after a restart. Tom's return has `walk_seconds`
60, and a `leave_by` that's 6 minutes from now, where it should be 8 minutes ago. Botany is listed only
once that `leave_by` has passed, so the supervisor loses half of the time to find it another microphone.

With Botany in 19 minutes it's still not listed, and Tom is still sent to A, 16 minutes away, on a loan
that ends in 11. Optics is `stopgap_on_its_way`.

### For the owner to decide
README.md or NOTES.md names each of these, and each was seen. They could hurt a user, the worst first.

1. **Each return is timed by itself, even when one person holds several.** A microphone from B and an
   adapter from C are lent to A until 10:00. B and C are five minutes from A in opposite directions, and
   both have a lecture at 10:10. Tom claims both returns, each with `leave_by` 10:00. One of them has to
   be at least ten minutes late, yet neither lecture is listed as at risk beforehand.
2. **A fetch isn't timed once all of it is collected.** Tom collects a spare 10 minutes from A, and Optics
   is then cut to end in 5. It stays `substitute_on_its_way`, and a microphone a minute away isn't offered.
3. **An item whose return someone holds can't be lent, even to the hall that it's in.** A microphone and
   its adapter are delivered, Tom claims the microphone's `waiting` return, and the adapter breaks. There's
   another a minute away, but Optics gets `no_substitute`, and Tom is told to take the microphone home to
   a hall that has no lectures. Releasing that return brings the right job at once, but nothing says so.
   It's `no_substitute` too if the adapter breaks while he's carrying the microphone to the hall.
4. **A lecture in progress can't have what's waiting for a later one.** A streamed lecture with 30 minutes
   left gets `no_substitute`, while a spare sits in an empty hall a minute away, for a lecture in 55.
5. **Lectures choose in turn.** The first takes a TRS microphone and an adapter from a minute away, though
   an XLR one lies two minutes away. A second, which only the TRS one fits, gets `no_substitute`.
6. **A late return gets no replacement.** It's `return_late`, with a spare 30 seconds away and no job to
   fetch it, until someone thinks of reporting the missing item as a fault.
7. **Any lecturer may report any item.** Reporting a delivered substitute takes it from the lecture.
8. **A hard enough shortage refuses every write, logins included.** This had 500 rooms, 5,000 walkways,
   and 499 broken microphones in 250 halls, each with two lectures within the hour. There were 4,500
   spares with random connectors, and every substitute needed three adapters that lay in three rooms, each
   1,100 seconds from its neighbors. With 1,000 types of connector, logging in, reporting a fault, clearing
   one and canceling a lecture all got 422 `over_cpu`. With 307 types, writes took 0.8 to 1.2 s, and some
   or all were refused, where README.md said up to 0.6 s. With 40 types they took 0.3 s. A real campus is
   unlikely to get there.

## 2027-01-09, a second review, at 2432181
No new bug was found. The program is as it was at 474dc67, so the bug and the eight gaps above still stand.

**Tried on the built server,** where the first review didn't look:
- **The disk.** Writes that fail and then work again, also while the clock calls a fetch off. Each journal
  file cut short, emptied, removed or with a bit changed. Two servers on one folder, and a linked folder.
  Nothing that was saved was lost: the server came back whole, or refused to start.
- **Upgrades.** Data from the builds at 18bc3a8 and 9fc98f1, with jobs at each stage, carried on properly.
- **The quota on lectures.** With 200,000, one more is refused, and one can still be moved. With all 5,000
  items away as well, `/risks?hours=336` took 1 s. Forgetting 5,000 lectures at once, with 51 faults open,
  kept a core busy for the 50 s that it was watched, but other writes still took only 0.03 s.
- **Five callers at once,** on the real clock, in 234,000 random requests with ten disk failures and ten
  kills. There was no 500, no part promised twice, and no item's place or fault lost.
- **Input.** Time zones, leap seconds, misspelled and null fields, long and odd passwords, other spellings
  of one's own account id, and paging through ties and removals.

### More for the owner to decide
Each was seen, and could hurt a user. The worst are first. NOTES.md gives the rule behind all but 10.
In each, Optics has 50 minutes left in Hall A, and A's microphone is broken, unless it says otherwise.

9. **A whole substitute wins, however little use it gives.** A stopgap a minute away is offered, and would
   give 40 minutes. A store 24 minutes away is then given a microphone. The same job now fetches that one,
   which gives 2 minutes, and the stopgap isn't offered even beside it. Adding a spare cost Optics 38 minutes.
10. **Writing off the broken item takes its substitute away, with no warning.** A substitute is delivered
    for Optics and the next lecture. The supervisor deletes the dead microphone, and the substitute's return
    opens at once. A then owns no microphone, so neither lecture is at risk. Giving the dead one a store as
    its home ends the loan too. NOTES.md's list of why a loan ends early has neither.
11. **A partly collected fetch forgets where its technician is.** Tom collects a microphone 15 minutes from
    A, and its adapter is a minute from A. Optics is then cut to end in 5. It stays `substitute_on_its_way`,
    a microphone next door that fits isn't offered, and the job can't be handed over. That's how NOTES.md
    times a fetch, but it's what rule 10 is there to prevent. It's also so if he starts with the near part,
    when the loan is kept on for the next lecture: with 21 minutes to walk and 13 left, it was "on its way".
12. **A hall's own adapter is never bypassed.** A has a TRS microphone and its own TRS-to-XLR adapter. An XLR
    microphone a minute away would plug straight in, but Optics gets `no_substitute`.
13. **A stopgap's parts can't be part of its relief.** A store's microphone is in A with B's adapter, which
    has to go 13 minutes before the end. A free adapter turns up 6 minutes away, but no job fetches it ahead.
    After the stopgap ends, its round trip would take 12 of those 13 minutes.
14. **A fault that's known early is still acted on only an hour ahead.** With the only spare 40 minutes
    away, the job appears an hour before the lecture, so a technician who sets off from A is 20 minutes late.
15. **Two rooms side by side count as two round trips.** A microphone and its adapter are 10 seconds apart,
    and both 10 minutes from A. With 39 minutes left it's `no_substitute`, though one walk of about 20 would do.
16. **Closing a walkway ends a loan that's in use.** With no way back to the lender, which has no lectures,
    Optics is `no_substitute` while the microphone is in the hall. Reopening it brings a new fetch, from A to A.
17. **A broken item that's taken for repair is called straight back.** Once it's recorded in a store, its
    return is open and overdue, to take it back broken to a lecture that has a substitute.
