# Notes

## Open questions about the spec
None.

## Rules that must always hold
1. Every remaining suspect reproduces exactly the set of switches reported in every test.
2. If my machine has one shorted or reversed diode, that fault is never ruled out, as long as the tests are logged as its menu showed them, whether or not that hides its empty crossings.
3. A healthy grid never produces a phantom.
4. A proposed test would always look different in my machine's menu for at least two remaining suspects.
5. I can carry out any proposed test: it asks only for switches that the machine has, and for no more than I can hold.
6. I'm never told to stop testing while some test would still look different in that menu for two of them.
7. A test that I've logged counts once, and no other apprentice can take it away.
8. Once I'm told that someone's token has been replaced, nothing more is saved with it, and a request that they were still sending is refused.
9. Only someone with `ADMIN_TOKEN` can add an account or issue a token.

## Other rules
- One service is one workshop. Everyone with an account sees all of its machines and tests.
- "Nothing is wrong" is a suspect, so the last untested diode of a healthy machine isn't blamed with no evidence.
- Shorted and reversed are the only faults. An open diode or a dirty contact doesn't register when it's held, so it's taken for a reversed diode at the same switch. But once a test lacks a phantom that a reversed diode would have shown, the verdict is `nothing_fits`. With a larger `max_held` that's the usual result.
- Rows and columns count from 1. A sound diode passes current from its column to its row. For a machine that's wired the other way, the suspects and proposals are the same, and only a phantom's path is listed backward.
- A machine has at least one switch, and at most one at each position. Its name and its switches' names have 1 to 100 characters, aren't blank, and needn't be unique.
- A machine can't be edited. To correct its grid or its `hides_unfitted`, or to start again after a repair, record it as a new machine.
- `held` and `registered` are sets, so order and repeats don't matter. Both have to be sent, and either may be empty. `registered` is all that the machine showed, including the held switches.
- A position in a test may carry any text as its `name`, which is neither checked nor stored. Any other unknown field gets 400. A test's body may have up to 1 MiB, which holds the largest grid twice with its names.
- `held` is every switch that was closed, including one that rests closed or has a ball on it.
- A test that's sent again counts once if it has the same `Idempotency-Key`, from the same account, within a day. Otherwise it's a second test, which leaves the same suspects. Repeating a withdrawn test under its key gets the first reply, and doesn't bring it back.
- A test that no suspect explains is still kept, since the mistake may be in an earlier one.
- Apprentices have no quota. One can fill a machine's 1,000 lines, and nobody can then log there until some are withdrawn.
- An apprentice who tries to withdraw someone else's test gets 404.
- A new account's name has 1 to 100 characters, isn't blank, and needn't be unique. An older account keeps a blank one.
- Accounts aren't deleted. To lock someone out, issue a new token for them and discard it. `ADMIN_TOKEN` always works, until the setting is changed.
- A token works until it's replaced, whoever issued it and even if `ADMIN_TOKEN` changes. One that's issued for the admin's account has a restorer's powers and no more.
