# Notes

## Open questions
None.

## Rules that must always hold
1. A module feeds at most one bus, and is never switched while current flows through it.
2. The site never draws more than its allowance, even in the moment after that's lowered. No
   module gives more than its rating.
3. When buses compete for a module, the one with the least time to spare gets it. Even between
   deals, a bus that can't wait (it has twenty seconds to spare, or less) never loses to one that can.
4. No module is connected to a bus that hasn't passed its checks, and no bus drives off with a
   module connected.
5. A battery is never given more than it accepts, or charged past its target. It gains just what
   its modules give.
6. If nobody changes anything, the buses that are said to leave short are exactly those that do,
   caps and disabled modules included.
7. While a cap holds, the site never draws more than it, from its first moment to its last, whatever
   is sent other than removing or replacing it.
8. When no cap holds, the allowance is ALLOW's latest number, or the site's limit before any.
9. A disabled module gives no power until it's enabled, whatever else is sent.
10. Only DISABLE and ENABLE change which modules are in service, and only the one that they name.
11. A cap that holds stays in force until its end, unless UNCAP removes it or a cap of the same name
    takes over in that very moment.
12. Adding blank lines between requests changes no reply, no event and nothing in the depot.
13. Every line that the server sends with the first word `EVENT` is an event.

## Other rules
### Decided by the owner
- A cabinet deals out its modules whenever a bus's needs or departure change, or it's down to the
  twenty seconds that a handover takes, or a module is disabled or enabled, and otherwise every five
  minutes. A bus that overtakes another between deals waits for the next one if it has the time, or
  if neither has more than twenty seconds to spare. Close rivals lose up to twenty seconds in every
  five minutes to switching, even if that leaves one short.
- A bus that can't make it still comes first, even if a second bus then leaves short.
- A bus leaves by itself at its departure time, full or not.
- The depot and its caps are kept only in memory. A restart gives an empty depot with no caps,
  every module in service, and the allowance that's on the command line.
- Anyone who can reach the address may do anything, such as raise the allowance or remove a cap.
- Time to spare ignores the allowance, the caps, the checks, the other buses and which modules are
  disabled, so even a bus that has failed its checks shows one. SHORT takes them all into account.
- A bus with no departure is never listed as short, even if it has failed its checks.
- DISABLE's `OK` means that the module gives no power, and not yet that it's off its bus.
- A cap whose hours include the present begins at once, even if it was meant for tomorrow.
- The limits that README.md lists stay as they are.

### Caps
- The allowance is the lowest of ALLOW's number and every cap that holds. Only ALLOW changes that
  number, and it's accepted during a cap.
- A cap ends when the clock next shows its second time, so the current minute means tomorrow. It
  begins the last time before that when the clock shows its first, or at once if that isn't in the
  future. It holds at its beginning, and no longer at its end.
- A cap that has ended is gone. A daily one is booked again a day later, for the full hours typed.
- CAP with a name in use replaces that cap, unless that one holds and the new one wouldn't begin at
  once. There can be 100 caps.
- TRY adds its cap to all that are booked, even to 100.
- A CAP is refused for `args`, `bad`, `over_limit`, `too_many` or `in_force`, in that order, and a
  TRY for the first three. Over 1,000,000 kW is `over_limit` too, though ALLOW calls it `bad`. A
  number too long for 64 bits is `bad`, as it is everywhere.
- Watchers get an `allowance` event when the one in force changes, and only then.

### Modules out of service
- DISABLE stops a module's current at once, but by rule 1 it can't open the switch as well. That
  happens at the next step, with the usual `switched` event. Until then, a module that's on a bus is
  listed as `switching` with that bus, and counts in its `modules`. It's `disabled` once it's on none.
- A module that's enabled again before that step is still on its bus, and can feed it at once.
- A DISABLE or an ENABLE shares out the allowance afresh, as ALLOW does, so the power that a module
  gave may go to another bus. One that repeats what's so already doesn't, and brings no deal.
- A cabinet deals among its modules in service. If it has none, its buses wait.
- SHORT and TRY take a disabled module to stay so.
- A DISABLE or an ENABLE is refused for `args`, `bad` or `no_module`, in that order. A module's
  number is read like any other, so `A.m02` is `A.m2`, and one that's too long for 64 bits is `bad`.

### The rest
- The depot moves in steps of ten seconds. A command first affects the modules at the next step,
  unless it's ALLOW, DISABLE or ENABLE, or a CAP or an UNCAP that changes the allowance. When the
  clock begins or ends a cap, the draw follows in that very step.
- Each of the three checks takes a step. The handshake needs 200 to 1,000 V, and the insulation test
  100 Ω for each volt. A bus that fails keeps its cable until it leaves, and can then be plugged in
  again.
- A battery accepts all of its `max` below 70%, three quarters below 80%, half below 90%, and then a
  quarter, each rounded up to a whole kW. It goes by the charge at the start of a step. Nothing is
  lost as heat.
- A bus asks for enough whole modules to cover what it accepts, even if it uses little of the last.
- A bus with no departure comes after all that have one.
- In a tie for a module, the bus that has it keeps it, and a free one goes to the lower cable.
- A module in use rests for one step before its switch moves, and for one after.
- The allowance is shared out at every step, least time to spare first, with ties in the order of the
  cables. So under a tight allowance, close rivals take turns from one step to the next.
- A bus's current stops at its departure time, or at the step after UNPLUG. If it was charging, it
  leaves one step later. Once it's leaving, DEPART and UNPLUG are refused.
- A departure is at most a day away.
- Percentages and minutes to spare are rounded down, and a shortfall in kWh is rounded up.
- `progress` is sent at each tenth of a battery. The latest 100,000 events are kept, and a watcher
  that falls further behind sees a gap in their numbers.
- Within a step, a bus's `passed` comes before any module is `switched` onto it, and its `left`
  comes after the last is switched off it. A bus that arrives at its target has no `ready` event.
- A caller that's silent for ten minutes is disconnected, unless it's watching and hasn't begun a
  line. So is one that reads nothing for a minute while the server waits to send it more. A blank
  line breaks the silence, as a request does.
- A caller may send many requests at once, and no reply waits for a later SHORT, TRY or ADVANCE. Its
  replies and events may wait for the other lines that it has already sent, blank ones included.
- Other callers can act while an ADVANCE is under way, and two at once add up. A watcher gets the
  events of its own ADVANCE after the reply.
