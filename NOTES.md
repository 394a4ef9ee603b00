# Notes

## Open questions
SPEC.md is a short brief. These are the choices that its owner is most likely to want changed.

1. **How often do buses compete?** A waiting bus loses spare time and a charging one doesn't, so two
   close rivals would trade a module at every step, and it would spend most of the night being
   switched. So a cabinet deals out its modules whenever a bus's needs or departure change, or it's
   down to the twenty seconds that a handover takes, and otherwise every five minutes. The least
   time to spare wins each deal outright, but a bus that overtakes another between deals waits for
   the next one if it has the time. Close rivals still lose up to twenty seconds in every five
   minutes to switching, which can leave one short when one after the other would have filled both.
   Dealing less often would lose less, and be further from the brief.
2. **Should a bus that can't make it still come first?** By the brief it does, as it has the least
   time to spare. That can make a second bus leave short which could have been filled. Giving the
   first a later departure, or plugging it in with a lower target, is left to the caller.
3. **Does a bus leave by itself?** Here it does, at its departure time, full or not.
4. **Should the depot outlive the process?** Here it doesn't. A restart gives an empty depot, with
   the allowance that's on the command line.
5. **Who may call?** Anyone who can reach the address may do anything, and that includes raising the
   allowance again.
6. **Should time to spare allow for the allowance and the checks?** Here it doesn't. Under ALLOW 60,
   a bus that takes 240 kW and needs 60 kWh in 70 minutes shows 55 minutes to spare, though it has
   under ten. A bus that has failed its checks shows a time too. SHORT is right about both. Counting
   the allowance would change which bus comes first.

## Rules that must always hold
1. A module feeds at most one bus, and is never switched while current flows through it.
2. The site never draws more than its allowance, even in the moment after that's lowered. No
   module gives more than its rating.
3. When buses compete for a module, the one with the least time to spare gets it. Even between
   deals, a bus that can't wait (it has twenty seconds to spare, or less) never loses to one that can.
4. No module is connected to a bus that hasn't passed its checks, and no bus drives off with a
   module connected.
5. A battery is never given more than it accepts, or charged past its target. It gains just what
   its modules give.
6. If nobody changes anything, the buses that are said to leave short are exactly those that do.

## Other rules
- The depot moves in steps of ten seconds. Apart from ALLOW, a command first affects the modules at
  the next step.
- Each of the three checks takes a step. The handshake needs 200 to 1,000 V, and the insulation test
  100 Ω for each volt. A bus that fails keeps its cable until it leaves, and can then be plugged in
  again.
- A battery accepts all of its `max` below 70%, three quarters below 80%, half below 90%, and then a
  quarter, each rounded up to a whole kW. It goes by the charge at the start of a step. Nothing is
  lost as heat.
- A bus asks for enough whole modules to cover what it accepts, even if it uses little of the last.
- Time to spare ignores the allowance, the checks and the other buses. SHORT takes them into account.
- A bus with no departure comes after all that have one, and is never listed as short.
- In a tie for a module, the bus that has it keeps it, and a free one goes to the lower cable.
- A module in use rests for one step before its switch moves, and for one after.
- The allowance is shared out at every step, least time to spare first, with ties in the order of the
  cables. So under a tight allowance, close rivals take turns from one step to the next.
- A bus's current stops at its departure time, or at the step after UNPLUG. If it was charging, it
  leaves one step later. Once it's leaving, DEPART and UNPLUG are refused.
- A departure is at most a day away. DEPART with the current minute means tomorrow.
- Percentages and minutes to spare are rounded down, and a shortfall in kWh is rounded up.
- `progress` is sent at each tenth of a battery. The latest 100,000 events are kept, and a watcher
  that falls further behind sees a gap in their numbers.
- Within a step, a bus's `passed` comes before any module is `switched` onto it, and its `left`
  comes after the last is switched off it. A bus that arrives at its target has no `ready` event.
- A caller that's silent for ten minutes is disconnected, unless it's watching and hasn't begun a
  line. So is one that reads nothing for a minute while the server waits to send it more.
- A caller may send many requests at once, and no reply waits for a later SHORT or ADVANCE. If it
  closes the connection without reading the replies, the requests that haven't run may be dropped.
- Other callers can act while an ADVANCE is under way, and two at once add up. A watcher gets the
  events of its own ADVANCE after the reply.
