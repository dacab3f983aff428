# Notes

## Open questions about the spec
None.

## Rules that must always hold
1. Every remaining suspect reproduces exactly the set of switches reported in every test.
2. If my machine has one shorted or reversed diode, that fault is never ruled out, as long as the tests are logged as they were done and as its menu showed them.
3. A healthy grid never produces a phantom.
4. A proposed test, done on my machine at rest, would always look different in its menu for at least two remaining suspects. I'm never told to stop while some test would, holding any switches and opening any that can be opened.
5. I can carry out any proposed test as it's given. It holds only switches that the machine has and that are open at rest, and no more than I can hold. It opens at most two, which rest closed and can be opened, and only if no test that opens fewer would tell two remaining suspects apart.
6. A test that I've logged counts once, and no other apprentice can take it away.
7. Changing a machine's rest never changes a test that's already logged, or the suspects.
8. My machine's always-closed switch was closed in every one of its logged tests, and changes only when I send `always_closed`.
9. Once my repair is accepted, no earlier test of that machine in which that switch was closed counts toward the diagnosis. No other test is lost or changed.
10. A grid with an empty crossing is never recorded unless I've said whether its menu hides it.
11. Only someone with `ADMIN_TOKEN` can add an account or issue a token.
12. Once I'm told that someone's token has been replaced, nothing more is saved with it, and a request that they were still sending is refused.
13. A build from before rests never starts on a database that this one has used.

## Other rules

### Machines
- Rows and columns count from 1. For a machine whose diodes pass current from row to column, the suspects and proposals are the same, and only a phantom's path is listed backward.
- Only a machine's rest can be edited. To correct its grid or its `hides_unfitted`, record it as a new machine.
- A rest that would get both 400 and 409 gets 400.

### Tests and diagnoses
- `held`, `opened` and `registered` are sets, so order and repeats don't matter, and any of them may be empty. Only `opened` may be left out, and it can't be null.
- A switch that was closed but isn't in the recorded rest, such as one with a stray ball on it, goes in `held`.
- A test or a repair goes by what's recorded when it's saved, and not by when the work was done. So log a test before the rest is changed or its diode's repair is sent, and log a new diode's tests after that. A test that's sent at the same time as either may fall on either side of it.
- A test that no suspect explains is still kept, since the mistake may be in an earlier one.
- An open diode, a dirty contact or a ball that has left a resting switch doesn't register when it should, so it's taken for a reversed diode at the same switch. But once a test lacks a phantom that a reversed diode would have shown, the verdict is `nothing_fits`. With a larger `max_held` that's the usual result.
- Apprentices have no quota. One can fill a machine's 1,000 lines, and nobody can then log there until some are withdrawn.
- An apprentice who tries to withdraw someone else's test gets 404.

### Requests
- The name of a machine, a switch or a new account has 1 to 100 characters, isn't blank, and needn't be unique.
- A position in a test, a rest or a repair may carry any text as its `name`, which is neither checked nor stored. Any other unknown field gets 400, even a suspect's `kind`.
- A test's body may have up to 1 MiB, a machine's or a rest's 512 KiB, and any other 64 KiB. A larger one gets 413.
- A test or a repair that's sent again under the same `Idempotency-Key`, from the same account and within a day, gets the first reply and does nothing more, so it doesn't bring back a test that was withdrawn. A different request under that key gets 409. With no key, a repeat is a second test, which leaves the same suspects, or a second repair, which withdraws the new diode's tests.

### Accounts
- One service is one workshop. Everyone with an account sees all of its machines and tests.
- Accounts aren't deleted. To lock someone out, issue a new token for them and discard it.
- An issued token works until it's replaced, even if `ADMIN_TOKEN` changes. One that's issued for the admin's account has a restorer's powers and no more, and doesn't stop `ADMIN_TOKEN` from working.
