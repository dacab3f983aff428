# Reviews

## 2027-01-08, at 54002db
**No bug found.**

### What I tried
All of it went through the built server, on Postgres.
- About 8,000 random machines up to 16 by 16, with either menu and with changing rests. I followed the proposals to a verdict, and repaired each three times with a good, shorted or reversed diode. The suspects, outcomes, phantoms' positions and withdrawn ids all matched a separate simulation of the wires. On those with up to 12 switches, trying every test showed that no search stopped early or opened more than it had to.
- Sixteen people filling one logbook at once, and 5,000 tests racing 1,900 repairs. No test was lost, withdrawn twice or left behind by a repair, and the limit of 1,000 held.
- Killing the server while it logged and repaired, and then sending everything again under the same keys. Each counted once.
- Strangers, the wrong role, someone else's test, a test under the wrong machine, and a lock-out in the middle of a repair's body.
- Odd names, positions, ids and queries. None got 500.
- A full 16 by 16 with 1,000 tests, and 120 large rests at `max_held=16`. The slowest reply took about 0.1 s.

### For the owner to decide
None of these breaks SPEC.md, README.md or NOTES.md, but each could hurt a user. Positions are (row, column). The Comet is README.md's 2 by 2, and test B holds (1,1), (1,2) and (2,1), and registers all four.

1. **Two shorts can get a good diode blamed, again after each repair.** Record a 3 by 3 without (1,3) and (2,3), whose (1,1) and (3,2) are both shorted. Follow the proposals at `max_held=6`. One test gives `found`, shorted at (3,1), which is sound. Repairing it withdraws that test, so the same one is proposed, with the same verdict. I stopped after four rounds. On a full 8 by 8, a good diode was blamed for 2 of 60 random pairs of shorts at `max_held=16`, and for none at 3 or 6. The spec covers only single faults. Should `found` be confirmed by a test of three switches?
2. **An apprentice can't repair after someone else's test** (the open question in NOTES.md). On a Comet, Ann logs B, and Ben's repair of (1,1) gets 403. If he goes on to log the new diode's good result, the verdict is `nothing_fits`, which is what the ticket set out to end. The restorer's repair then withdraws his good test too. Should rule 7 have an exception?
3. **A mistaken repair can't be undone.** Log B, and repair (1,2) when (1,1) was meant. B is gone for good, and the reply has only its id. So is the new diode's test, if a repair is sent a second time with no `Idempotency-Key`. Should the reply have the tests themselves, so that they can be logged again?
4. **An old test that's logged late condemns the new diode.** Repair (1,1), and then have someone log a B that they did beforehand. The verdict is `found`, shorted at (1,1).
5. **A stale rest, a dirty contact or an open diode is called a reversed diode.** Rest (2,1) on a healthy Comet, lift its ball out without saying so, and log (1,1) as held and registered. That one test gives `found`, reversed at (2,1). On an 8 by 8, a switch that never conducts gave `found` at 57 of 64 positions, and `nothing_fits` at the others. Should that verdict say to check the contact first?
6. **Leaving out `hides_unfitted` can clear a real short.** Record a Comet with no (2,2), whose menu hides that crossing, and leave the setting out. With (1,1) shorted, one test gives `no_fault_shows`, and that short is no longer listed. Should the setting be required when a grid has empty crossings?
7. **One apprentice can fill a logbook.** After their 1,000 empty tests, anyone else's gets 409. No repair withdraws those, so they have to be deleted one at a time, or with the machine.

## 2027-01-08, at 003bcab
**No bug found.** This review looked where the one above didn't, mostly at running the service over time.

### What I tried
All of it went through the built server, on Postgres.
- Two copies on one database, with up to 32 people diagnosing their own machines, and 16 sharing one while its rest changed. No request got a 5xx, and no test was lost. One key sent to both copies at once counted once, and a lock-out on one held at once on the other.
- Cutting the database's connections about 3,400 times, often around a commit, with keys and without. The logbooks matched the replies, and no write that was told to retry had been saved. One rest got 500 where the others got 503, and its retry worked.
- Upgrading 60 machines from the first finished build (423b031), with two new copies starting at once, and then a dump and a restore. The tests and the suspects were the same after each.
- The release build against the one from before rests, on 5,572 diagnoses with nothing resting. They differed only by the empty `open`.
- A database of 6,000 machines and 300,000 tests. The slowest reply still took under 0.2 s, and `next` listed each machine once.
- Locking out an apprentice who was sending 150 requests at a time. It took under 0.1 s.
- Keys that were used again for another machine, route or account, or after a refusal or a deletion. Repeated JSON fields, cut-off bodies, other methods, and odd values of `ADMIN_TOKEN`. The tokens that I looked for weren't in the log or in a dump.
- Plain SQL against the rules that README.md says the database keeps. Each bad write was refused.
- README.md's first diagnosis and repair as they're written, its counts of tests, and a machine that's wired the other way.

### For the owner to decide
These follow on from the seven above, which still stand. None is a bug, but each could hurt a user.

8. **A short that fails to show once is passed.** On a full 8 by 8 with one short, follow the proposals, and log the first test that should have a phantom without it, as if the fault came and went or the apprentice missed it. At all 64 positions the verdict was `no_fault_shows`, and never `nothing_fits`. Should that verdict suggest a second pass when phantoms have been seen in play?
9. **A contact that's stuck closed can get a good diode blamed.** On a Comet with good diodes and (2,2) stuck, the first proposal gives `found`, shorted at (1,1). Any of its four switches gives a false `found`. On a full 8 by 8, one or two of the 64 did at `max_held` 3, 6 and 16, and the others gave `nothing_fits`. Should a search begin with a test that holds nothing, which would show it?
10. **Setting a rest without `always_closed` clears it.** The ticket for rests asked for that, but README.md doesn't say that the field can be left out. Give a healthy Comet (2,2) as `always_closed`, and later send just `{"closed": [{"row": 2, "column": 1}]}` for a ball. The next proposal gives `found`, shorted at (1,1). Putting `always_closed` back then gets 409, until that test is withdrawn. Should the field be required?
11. **Restoring a backup undoes a lock-out.** Dump the database, replace Ann's token, and restore the dump. Her old token logs tests again, and her new one gets 401. The next machine also gets the id of one that was recorded after the dump. Should README.md say to issue new tokens after a restore?
12. **An older build still starts on today's database, with only a line in its log.** The one from before rests (01470c4) stored a correct test without its resting switch, and today's build then said `nothing_fits`. The first build (423b031) dropped a short that a hidden crossing had left open. Should those builds be refused at startup?
