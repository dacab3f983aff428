# Notes

## Open questions about the spec
None.

## Rules that must always hold
1. Every remaining suspect reproduces exactly the set of switches reported in every test.
2. If my machine has one shorted or reversed diode, that fault is never ruled out, as long as the tests are logged as they were done and as its menu showed them, whether or not that hides its empty crossings.
3. A healthy grid never produces a phantom.
4. A proposed test, done on my machine at rest, would always look different in its menu for at least two remaining suspects.
5. I can carry out any proposed test as it's given. It holds only switches that the machine has and that are open at rest, and no more than I can hold. It opens at most two, which rest closed and can be opened.
6. I'm never told to stop testing while some test, holding any switches and opening any that can be opened, would still look different in that menu for two of them.
7. A test that I've logged counts once, and no other apprentice can take it away.
8. Once I'm told that someone's token has been replaced, nothing more is saved with it, and a request that they were still sending is refused.
9. Only someone with `ADMIN_TOKEN` can add an account or issue a token.
10. Changing a machine's rest never changes a test that's already logged, or the suspects.
11. I'm never asked to open a switch while a test that opens none would tell two remaining suspects apart.
12. A machine's always-closed switch was closed in every one of its logged tests.
13. Once my repair is accepted, no earlier test in which that switch was closed counts toward the diagnosis.
14. A repair never loses or changes a test in which that switch was open, or a test of another machine.
15. A grid with an empty crossing is never recorded unless I've said whether its menu hides it.
16. My machine's always-closed switch changes only when I send `always_closed`.
17. A build from before rests never starts on a database that this one has used.

## Other rules
- One service is one workshop. Everyone with an account sees all of its machines and tests.
- "Nothing is wrong" is a suspect, so the last untested diode of a healthy machine isn't blamed with no evidence.
- Shorted and reversed are the only faults. An open diode or a dirty contact doesn't register when it's held, so it's taken for a reversed diode at the same switch. But once a test lacks a phantom that a reversed diode would have shown, the verdict is `nothing_fits`. With a larger `max_held` that's the usual result.
- Rows and columns count from 1. A sound diode passes current from its column to its row. For a machine that's wired the other way, the suspects and proposals are the same, and only a phantom's path is listed backward.
- A machine has at least one switch, and at most one at each position. Its name and its switches' names have 1 to 100 characters, aren't blank, and needn't be unique.
- Only a machine's rest can be edited. To correct its grid or its `hides_unfitted`, record it as a new machine.
- `held`, `opened` and `registered` are sets, so order and repeats don't matter, and any of them may be empty. Only `opened` may be left out, and it can't be null. `registered` is all that the machine showed, including the held and the resting switches.
- A position in a test, a rest or a repair may carry any text as its `name`, which is neither checked nor stored. Any other unknown field gets 400, even a suspect's `kind`. A test's body may have up to 1 MiB, which holds the largest grid twice with its names, a rest's up to 512 KiB, and a repair's the usual 64 KiB.
- A test takes the rest as it is when the test is logged, and not when it was done. So log a test before the rest is changed, or else withdraw it and do it again.
- A switch that was closed but isn't in the recorded rest, such as one with a stray ball on it, goes in `held`.
- A rest that would get both 400 and 409 gets 400.
- A proposal opens two switches only if no test that opens one would tell two suspects apart.
- A test that's sent again counts once if it has the same `Idempotency-Key`, from the same account, within a day. Otherwise it's a second test, which leaves the same suspects. Repeating a withdrawn test under its key gets the first reply, and doesn't bring it back.
- A test that no suspect explains is still kept, since the mistake may be in an earlier one.
- Apprentices have no quota. One can fill a machine's 1,000 lines, and nobody can then log there until some are withdrawn.
- An apprentice who tries to withdraw someone else's test gets 404.
- A repair goes by the tests that are logged when it's saved, and not by when they were done. So log the old diode's tests before sending it, and the new diode's after. A test that's sent at the same time as a repair may fall on either side of it.
- A repair that's sent again under its `Idempotency-Key` gets the first reply, and withdraws nothing more. Otherwise it's a second repair, which withdraws the tests of the new diode.
- A new account's name has 1 to 100 characters, isn't blank, and needn't be unique. An older account keeps a blank one.
- Accounts aren't deleted. To lock someone out, issue a new token for them and discard it. `ADMIN_TOKEN` always works, until the setting is changed.
- A token works until it's replaced, whoever issued it and even if `ADMIN_TOKEN` changes. One that's issued for the admin's account has a restorer's powers and no more.
