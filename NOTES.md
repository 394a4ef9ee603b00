# Notes

## Open questions
None.

## Rules that must always hold
1. A module feeds at most one bus, and is never switched while current flows through it.
2. The site never draws more than its allowance, even in the moment after that's lowered. No
   module gives more than its rating.
3. When buses compete for a module, the one with the least time to spare gets it. Even between
   deals, a bus that can't wait (it has twenty seconds to spare, or less) never loses to one that can.
4. No module is connected to a bus that hasn't passed its checks, and no bus drives off with a
   module connected.
5. A battery is never given more than it accepts, or charged past its target. It gains just what
   its modules give.
6. If nobody changes anything, the buses that are said to leave short are exactly those that do,
   caps and disabled modules included.
7. The site never draws more than a cap that holds, from its first moment to its last, unless UNCAP
   removes it or a cap of the same name takes over in that very moment.
8. When no cap holds, the allowance is ALLOW's latest number, or the site's limit before any.
9. A disabled module gives no power. Only DISABLE and ENABLE change which modules are in service,
   and only the one that they name.
10. Adding blank lines between requests changes no reply, no event and nothing in the depot.
11. Every line that the server sends with the first word `EVENT` is an event.

## Other rules
### Buses and batteries
- Each of the three checks takes a step. A bus that fails one keeps its cable until it leaves, and
  can then be plugged in again.
- A battery accepts all of its `max` below 70%, three quarters below 80%, half below 90%, and then a
  quarter, each rounded up to a whole kW. It goes by the charge at the start of a step. Nothing is
  lost as heat.
- Percentages and minutes to spare are rounded down, and a shortfall in kWh is rounded up.

### Who gets the modules and the power
- A bus that can't make it still comes first, even if a second bus then leaves short. A bus with no
  departure comes after all that have one.
- In a tie for a module, the bus that has it keeps it, and a free one goes to the lower cable.
- The allowance is shared out afresh at every step, with ties in the order of the cables. So under a
  tight allowance, close rivals take turns from one step to the next.

### Switching
- A module in use rests for one step before its switch moves, and for one after. So close rivals
  lose up to twenty seconds in every five minutes, even if that leaves one short.
- A module that's disabled on a bus counts in that bus's `modules` until the next step switches it
  off, with the usual `switched` event. If it's enabled before then, it can feed the bus at once.

### Caps and forecasts
- A cap holds at its beginning, and no longer at its end. If its second time is the current minute,
  that means tomorrow.
- TRY adds its cap to all that are booked, even to 100.
- A bus with no departure is never listed as short, even if it has failed its checks.

### Refusals
- Once a bus is leaving, DEPART and UNPLUG are refused.
- A CAP is refused for `args`, `bad`, `over_limit`, `too_many` or `in_force`, in that order, and a
  TRY for the first three. Over 1,000,000 kW is `over_limit` too, though ALLOW calls it `bad`.
- A DISABLE or an ENABLE is refused for `args`, `bad` or `no_module`, in that order.
- A number that's too long for 64 bits is `bad` everywhere. A module's number is read like any
  other, so `A.m02` is `A.m2`.

### Events
- `allowance` is sent when the one in force changes, and only then.
- `progress` is sent at each tenth of a battery. A bus that arrives at its target has no `ready`.
- Within a step, a bus's `passed` comes before any module is `switched` onto it, and its `left`
  comes after the last is switched off it.
- The latest 100,000 events are kept, and a watcher that falls further behind sees a gap in their
  numbers.

### Callers
- A caller that's silent for ten minutes is disconnected, unless it's watching and hasn't begun a
  line. So is one that reads nothing for a minute while the server waits to send it more. A blank
  line breaks the silence, as a request does.
- A caller may send many requests at once, and no reply waits for a later SHORT, TRY or ADVANCE. Its
  replies and events may wait for the other lines that it has already sent, blank ones included.
- Other callers can act while an ADVANCE is under way, and two at once add up. A watcher gets the
  events of its own ADVANCE after the reply.
