# Reviews

## 2027-01-08, at 54002db
**No bug found.**

### What I tried
All of it went through the built server, on Postgres.
- About 8,000 random machines up to 16 by 16, with either menu and with changing rests. I followed the proposals to a verdict, and repaired each three times with a good, shorted or reversed diode. The suspects, outcomes, phantoms' positions and withdrawn ids all matched a separate simulation of the wires. On those with up to 12 switches, trying every test showed that no search stopped early or opened more than it had to.
- Sixteen people filling one logbook at once, and 5,000 tests racing 1,900 repairs. No test was lost, withdrawn twice or left behind by a repair, and the limit of 1,000 held.
- Killing the server while it logged and repaired, and then sending everything again under the same keys. Each counted once.
- Strangers, the wrong role, someone else's test, a test under the wrong machine, and a lock-out in the middle of a repair's body.
- Odd names, positions, ids and queries. None got 500.
- A full 16 by 16 with 1,000 tests, and 120 large rests at `max_held=16`. The slowest reply took about 0.1 s.

### For the owner to decide
None of these breaks SPEC.md, README.md or NOTES.md, but each could hurt a user. Positions are (row, column). The Comet is README.md's 2 by 2, and test B holds (1,1), (1,2) and (2,1), and registers all four.

1. **Two shorts can get a good diode blamed, again after each repair.** Record a 3 by 3 without (1,3) and (2,3), whose (1,1) and (3,2) are both shorted. Follow the proposals at `max_held=6`. One test gives `found`, shorted at (3,1), which is sound. Repairing it withdraws that test, so the same one is proposed, with the same verdict. I stopped after four rounds. On a full 8 by 8, a good diode was blamed for 2 of 60 random pairs of shorts at `max_held=16`, and for none at 3 or 6. The spec covers only single faults. Should `found` be confirmed by a test of three switches?
2. **An apprentice can't repair after someone else's test** (the open question in NOTES.md). On a Comet, Ann logs B, and Ben's repair of (1,1) gets 403. If he goes on to log the new diode's good result, the verdict is `nothing_fits`, which is what the ticket set out to end. The restorer's repair then withdraws his good test too. Should rule 7 have an exception?
3. **A mistaken repair can't be undone.** Log B, and repair (1,2) when (1,1) was meant. B is gone for good, and the reply has only its id. So is the new diode's test, if a repair is sent a second time with no `Idempotency-Key`. Should the reply have the tests themselves, so that they can be logged again?
4. **An old test that's logged late condemns the new diode.** Repair (1,1), and then have someone log a B that they did beforehand. The verdict is `found`, shorted at (1,1).
5. **A stale rest, a dirty contact or an open diode is called a reversed diode.** Rest (2,1) on a healthy Comet, lift its ball out without saying so, and log (1,1) as held and registered. That one test gives `found`, reversed at (2,1). On an 8 by 8, a switch that never conducts gave `found` at 57 of 64 positions, and `nothing_fits` at the others. Should that verdict say to check the contact first?
6. **Leaving out `hides_unfitted` can clear a real short.** Record a Comet with no (2,2), whose menu hides that crossing, and leave the setting out. With (1,1) shorted, one test gives `no_fault_shows`, and that short is no longer listed. Should the setting be required when a grid has empty crossings?
7. **One apprentice can fill a logbook.** After their 1,000 empty tests, anyone else's gets 409. No repair withdraws those, so they have to be deleted one at a time, or with the machine.
