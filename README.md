# Bus depot chargers
A TCP server that plays the charging cabinets of a bus depot. Each cabinet switches a few whole
power modules among its cables, and all of them share one allowance for the site. Callers plug in
buses, set their departures, lower the allowance, book caps on it ahead of time and take modules out
of service. The server checks each connection, moves modules as the batteries fill, and reports
progress and which buses will leave short.

## Does it keep its promises?
SPEC.md makes three promises. The first two are proved to hold always, and the third has a delay.

1. A module feeds at most one bus, and is never switched while current flows.
2. The site's draw stays within its allowance, even in the moment after that's lowered.
3. The bus with the least time to spare gets a module that several want. That's proved for each time
   that a cabinet deals out its modules, which it does at least every five minutes. A bus that
   becomes the most urgent in between may have to wait for the next deal, even if it then leaves
   short.

The proofs are about the depot itself. Reading the requests, wording the replies and events, and
forecasting which buses will leave short are only tested. The last three sections have the details.

## Running it
Build the server, and start a depot with one cabinet and a limit of 240 kW:

    stet build
    tmp/main --listen 127.0.0.1:7000 --cabinets 1 --site-kw 240 --speed 0

Then connect from another terminal with any line client, such as `nc 127.0.0.1 7000`, and type the
lines that follow `>`. They plug in two buses, let them charge for ten minutes, and find that both
will leave short once the allowance is cut to 40 kW.

    > PLUG 42 A1 20
    OK
    > DEPART 42 05:30
    OK departs=2/05:30:00
    > PLUG 7 A2 55 target=90
    OK
    > DEPART 7 22:00
    OK departs=1/22:00:00
    > ADVANCE 10m
    OK time=1/20:10:00
    > STATUS
    OK 2
    42 A1 charging charge=22 target=100 kw=60 accepts=150 modules=1 departs=2/05:30:00 spare=367m
    7 A2 charging charge=60 target=90 kw=150 accepts=150 modules=3 departs=1/22:00:00 spare=42m
    > SHORT
    OK 0
    > ALLOW 40
    OK draw=40
    > SHORT
    OK 2
    7 departs=1/22:00:00 charge=79 target=90 short_kwh=44
    42 departs=2/05:30:00 charge=96 target=100 short_kwh=13

By default there are 4 cabinets, each with 4 cables and 4 modules of 60 kW, under a limit of 600 kW.
The depot's clock starts at 20:00 on day 1, moves in *steps* of ten seconds, and runs a minute for
each real second. With `--speed 0` only ADVANCE moves it. `--help` lists the options.

Everything is kept only in memory. A restart gives an empty depot with no caps, every module in
service, and `--site-kw` as its allowance. There's no sign-in, and any caller may do anything, so
listen only where every caller is trusted.

## The protocol
A request is one line of words. The reply is `OK …` or `ERR word explanation`, and a listing is
`OK n` followed by n lines. A time such as `2/05:30:00` is half past five on day 2. A line that's
empty, or has only spaces and tabs, is skipped with no reply. Any other that isn't a command, such as
one in lower case, closes the connection. So does a line over 1,024 bytes, even a blank one.
NOTES.md has the finer rules that this page leaves out.

| Request | What it does |
|-|-|
| `PLUG bus cable percent [key=value …]` | Plugs in a bus with that charge. `B3` is the third cable of the second cabinet. |
| `DEPART bus HH:MM` | Has the bus leave when the clock next shows that time, full or not. |
| `UNPLUG bus` | Has the bus leave now. |
| `ALLOW kW` | Sets the site's allowance, from 0 up to `--site-kw`. The draw follows at once. It can't lift a cap. |
| `CAP name HH:MM HH:MM kW [daily]` | Books a cap from the first time until the second, in place of any of that name. One that holds can only be replaced by one that begins at once. |
| `UNCAP name` | Removes a cap, begun or not, with its repeats. |
| `CAPS` | Lists the caps, each `active` or `booked`, by when they begin and then by name. |
| `TRY HH:MM HH:MM kW [daily]` | Gives what SHORT would if that cap were added now, and changes nothing. |
| `STATUS [bus]` | Lists the buses, or one of them. |
| `SHORT` | Lists the buses that will leave below their target if nothing is changed, as they'll be then. |
| `MODULES` | Lists the modules, each `open`, `switching`, `connected` or `disabled`, with its bus and power. |
| `DISABLE module` | Takes a module such as `A.m2` out of service, and off any bus. The draw follows at once. |
| `ENABLE module` | Puts it back in service. The draw follows at once. |
| `SITE` | Gives the time, the draw, the allowance in force, the limit and the number of buses. While a cap keeps the allowance below ALLOW's number, it adds that number as `uncapped`. |
| `WATCH [n]` | Sends `EVENT n time kind …` lines between replies, from now on or from event n. |
| `ADVANCE span` | Moves the clock on by a span such as `30s`, `5m` or `8h`: a multiple of ten seconds, up to a day. |

A bus's name has up to 32 letters, digits and dashes, and doesn't begin with a dash. It can't be
exactly `EVENT`, as only events have that first word. PLUG's keys are:

| Key | Meaning | Default | Range |
|-|-|-|-|
| `battery` | Its capacity, in kWh | 400 | 1 to 2,000 |
| `max` | The most that it accepts, in kW | 150 | 1 to 2,000 |
| `target` | The percentage that it needs to leave with | 100 | 0 to 100 |
| `volts` | Its voltage, which the handshake checks | 650 | 1 to 10,000 |
| `insulation` | What the insulation test will measure, in kΩ | 1,000 | 0 to 2^56 |

A bus begins with the states `locking`, `handshake` and `insulation_test`. It then either stays in
`failed_voltage` or `failed_insulation`, or is `waiting`, `charging` or `ready`, until it's `leaving`.
Its `spare` is how long it could wait and still reach its target, with its cabinet to itself.
That takes no account of the allowance, of disabled modules or of its checks, so even a bus that has
failed them shows one. To learn whether it will make it, ask SHORT, which takes in all of those and
the other buses too.

The kinds of event are `plugged`, `passed`, `failed_voltage`, `failed_insulation`, `scheduled`,
`switched`, `progress`, `ready`, `left`, `allowance`, `disabled` and `enabled`.

### Caps
The allowance in force is the lowest of ALLOW's number and every cap that holds. SHORT takes in each
cap's beginning, end and repeat, but `spare` ignores them. On a new server with the options above:

    > PLUG 42 A1 0 battery=1000 max=120 target=60
    OK
    > DEPART 42 02:00
    OK departs=2/02:00:00
    > TRY 22:00 01:00 0
    OK 1
    42 departs=2/02:00:00 charge=35 target=60 short_kwh=242
    > CAP grid 22:00 01:00 90
    OK from=1/22:00:00 until=2/01:00:00 draw=0
    > CAPS
    OK 1
    grid booked from=1/22:00:00 until=2/01:00:00 kw=90

A single cap must end within a day of its booking, as it ends when the clock next shows its second
time. If the clock is already within its hours, it begins at once: at 20:00, `CAP grid 19:00 23:00 60`
is for tonight, and never for tomorrow. A cap is gone when it ends, unless it's `daily`, and then it
comes back each day for its full hours.

If a cap holds, a CAP of its name that wouldn't begin at once is refused as `ERR in_force`, whatever
their kW. Use another name, or UNCAP it first. One that begins at once takes over, even if it's
higher or shorter, and a cap that's only booked can be replaced by any.

There can be 100 caps, each from 0 kW up to `--site-kw`. Their names are formed like those of buses,
and are separate from them.

### Modules out of service
A disabled module gives no power from the reply on, and its cabinet deals among the others at the
next step. SHORT and TRY take it to stay disabled. On a new server with the options above:

    > PLUG 42 A1 20 max=120
    OK
    > ADVANCE 1m
    OK time=1/20:01:00
    > DISABLE A.m2
    OK draw=60
    > MODULES
    OK 4
    A.m1 connected bus=42 kw=60
    A.m2 switching bus=42 kw=0
    A.m3 open bus=- kw=0
    A.m4 open bus=- kw=0
    > ADVANCE 20s
    OK time=1/20:01:20
    > MODULES
    OK 4
    A.m1 connected bus=42 kw=60
    A.m2 disabled bus=- kw=0
    A.m3 connected bus=42 kw=60
    A.m4 open bus=- kw=0

A module is never switched while current flows, so one that's on a bus stays there, `switching`,
until the next step. It's only off the bus once MODULES lists it as `disabled`. Disabling or enabling
a module that's so already changes nothing, and sends no event.

### Limits
- A request only surely counts once its `OK` has been read. If a caller hangs up sooner, requests
  that haven't run may be dropped.
- DEPART with the current minute means tomorrow, so check the day in its reply.
- TRY replaces no cap, so it can't forecast easing one.
- Event numbers begin again at 1 after a restart, and nothing tells a watcher that there was one.

## What's proved
These hold for every shape of depot, after any requests and steps of the clock. In a *deal*, a
cabinet decides which bus each module should feed. From when a bus passes its checks until it's due
out, it *needs* enough whole modules to cover what its battery accepts, even if it uses little of the
last.

**Power**
- The site never draws more than its allowance, and no module gives more than its rating.
- The allowance is the lowest of ALLOW's number and every cap that holds. That number begins at the
  site's limit, and only ALLOW changes it.
- Power goes first to the bus with the least time to spare. A bus only gets less than it could take
  from its connected modules if the whole allowance is in use, and none of it by a bus with more
  time. This holds after each step, each ALLOW, and any other request that changes the allowance or
  which modules are in service.
- Any allowance up to the limit is accepted. It changes no bus and moves no switch.

**Caps**
- The site never draws more than a booked cap, from the cap's first time until its second.
- A cap stays as it was booked until the clock next shows its second time, unless a CAP or an UNCAP
  names it. Then it's gone, or if it's daily, booked for the same hours a day later.
- A cap that holds stays in force until its end, unless UNCAP removes it or a cap of the same name
  takes over in that very moment.
- Any cap up to the limit is accepted, unless its name is new and there are 100 already, or the cap
  of its name holds and the new one wouldn't yet. Any cap that's booked can be removed. A refusal
  changes nothing.
- Booking or removing a cap changes no other cap and no bus, and moves no switch. If the allowance
  stays the same, so does each module's power.

**Modules**
- A module feeds at most one bus. Its switch only moves at a step, with no current just before or
  just after.
- In a deal, no bus gets more modules than it needs. It gets fewer only if every module in service
  went to a bus with as little time to spare, or less. Every deal comes to an end.
- A cabinet deals again after five minutes, or at the next step if a departure changes, a module is
  disabled or enabled, a bus needs a different number of modules, or a bus that needs any crosses
  the mark of twenty seconds to spare. It deals at no other time.
- After each step, a bus with twenty seconds to spare or less has been dealt all that it needs,
  unless every module in service went to a bus that also has twenty seconds or less. Apart from
  that, a bus that becomes the most urgent waits for the next deal, even if it then leaves short.
- A module moves to the bus that it was dealt to at the first step that finds it without current,
  and feeds no other in the meantime.

**Modules out of service**
- A disabled module gives no power. From the next step on, it's on no bus and is dealt to none.
- Every module begins in service. Only DISABLE takes one out and only ENABLE puts one back, and each
  does so for just one module.
- Either request is accepted for any module that the depot has. Neither changes a bus or moves a
  switch, and a refusal or a repeat changes nothing.

**Buses**
- A bus passes its checks, after three steps, exactly if it has 200 to 1,000 V and at least 100 Ω
  for each volt. A module is never on an empty cable, or on a bus that hasn't passed.
- At each step a battery gains just what its modules gave, and nothing else changes its charge. It's
  never given more than it accepts (see NOTES.md), or charged past its target.
- A bus's time to spare is exactly what would be left if it charged from now on with its whole
  cabinet to itself, disabled modules included.
- A bus's current stops at the first step that finds it due out, so it can still flow just after
  UNPLUG's reply. It leaves at the first step that finds it due and without current, and never
  sooner.
- A bus with a new name is accepted on any free cable, and a departure for any bus that isn't
  leaving yet. Neither changes another cable, or any module before the next step.

**Listings**
- No entry in a listing begins as an event does, with `EVENT` and a space.

## Where the proofs stop
- Apart from the rule on listings, they cover what the depot does with a request, and not the way
  there or back. It's only tested that a line becomes the right request, with the right module, bus,
  time and numbers, that the options reach the depot, and that a reply or an event says what the
  depot holds.
- The rules about what may change cover the depot's methods. They wouldn't see new code that
  replaced the whole depot.
- It isn't proved that nothing panics. Indexes and arithmetic that aren't proved are checked at run
  time. A panic in a request drops that change whole and ends its connection. One in a step of the
  running clock ends the server, and the depot is lost.

## What's only tested
Tests check these rules, which aren't proved:
- SHORT names just the buses that then leave short, with what they're short of, caps and disabled
  modules included.
- TRY gives what SHORT would with that cap, and changes nothing.
- Ties are settled as NOTES.md says, and no module moves without need.
- The replies, the refusals and the events are right. Generated nights compare them with a plain
  model, src/ledger.tests, which takes only the positions of the switches from the server.
- Blank lines among requests change no reply, no event and nothing in the depot.
- Every line that a watcher gets with the first word `EVENT` is an event. The proof only covers how
  a listing's entries begin.

Simulations test the options, the pace of the clock, the timeouts, callers who act at once, a full
server that turns a caller away, and a SHORT, TRY or ADVANCE that's interrupted.

A script plays whole days on the built server, in the largest depot with its 312 buses: one with no
caps, one with 100, and one with 62 modules disabled. It also checks that no reply waits for a slow
request behind it.
