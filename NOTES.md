# Notes

## Open questions
SPEC.md is a short brief. These are the choices that its owner is most likely to want changed.

1. **How often do buses compete?** A waiting bus loses spare time and a charging one doesn't, so two
   close rivals would trade a module at every step, and it would spend most of the night being
   switched. So a cabinet deals out its modules whenever a bus's needs or departure change, and
   otherwise every five minutes. The least time to spare wins each deal outright, but a bus that
   overtakes another between deals waits for the next one.
2. **Should a bus that can't make it still come first?** By the brief it does, as it has the least
   time to spare. That can make a second bus leave short which could have been filled. Giving the
   first a later departure, or plugging it in with a lower target, is left to the caller.
3. **Does a bus leave by itself?** Here it does, at its departure time, full or not.
4. **Should the depot outlive the process?** Here it doesn't. A restart gives an empty depot, with
   the allowance that's on the command line.
5. **Who may call?** Anyone who can reach the address may do anything, and that includes raising the
   allowance again.

## Rules that must always hold
1. A module feeds at most one bus, and is never switched while current flows through it.
2. The site never draws more than its allowance, even in the moment after that's lowered.
3. When buses compete for a module, the one with the least time to spare gets it.
4. No module is connected to a bus that hasn't passed its checks, and no bus drives off with a
   module connected.
5. A battery is never given more than it accepts, or charged past its target.
6. If nobody changes anything, the buses that are said to leave short are exactly those that do.
