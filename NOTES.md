# Notes

## Open questions about the spec
- **Is "nothing is wrong" a suspect?** Here it is. Otherwise the last untested diode of a healthy machine would be blamed with no evidence.
- **Can a diode fail open?** The spec names only shorted and reversed diodes, so those are the only faults. An open diode or a dirty contact doesn't register when it's held, and so is taken for a reversed diode at the same switch.
- **Does a machine report a phantom where no switch is fitted?** Here it does, since it scans every crossing of a row and a column. If a machine's test menu hides those, its log will clear diodes that it shouldn't.
- **Who shares the machines?** One service is one workshop, and everyone with an account sees all of its machines and tests.

## Rules that must always hold
1. Every remaining suspect reproduces exactly the set of switches reported in every test.
2. The fault that my machine really has is never ruled out, as long as the tests are logged truly.
3. A healthy grid never produces a phantom.
4. A proposed test always has different outcomes for at least two remaining suspects.
5. I can carry out any proposed test: it asks only for switches that the machine has, and for no more than I can hold.
6. I'm never told to stop testing while some test could still tell two suspects apart.
7. A test that I've logged counts once, and no other apprentice can take it away.
