# Bus depot chargers
A TCP server that plays the charging cabinets of a bus depot. Each cabinet switches a few whole
power modules among its cables, and all of them share one allowance for the site. Callers plug in
buses, set their departures and lower the allowance. The server checks each connection, moves
modules as the batteries fill, and reports progress and which buses will leave short.

The depot is kept in memory, and there's no sign-in, so listen only where every caller is trusted.
NOTES.md has the open questions and the finer rules.

## Running it
    stet build
    tmp/main --listen 127.0.0.1:7000 --cabinets 1 --site-kw 240 --speed 0

By default there are 4 cabinets, each with 4 cables and 4 modules of 60 kW, under a limit of 600 kW.
The depot's clock starts at 20:00 on day 1, and runs a minute for each real second. With `--speed 0`
only ADVANCE moves it. `--help` lists the options.

Connect with any line client, such as `nc 127.0.0.1 7000`. The lines after `>` are the caller's.

    > PLUG 42 A1 20
    OK
    > DEPART 42 05:30
    OK departs=2/05:30:00
    > PLUG 7 A2 55 target=90
    OK
    > DEPART 7 22:00
    OK departs=1/22:00:00
    > ADVANCE 10m
    OK time=1/20:10:00
    > STATUS
    OK 2
    42 A1 charging charge=22 target=100 kw=60 accepts=150 modules=1 departs=2/05:30:00 spare=367m
    7 A2 charging charge=60 target=90 kw=150 accepts=150 modules=3 departs=1/22:00:00 spare=42m
    > SHORT
    OK 0
    > ALLOW 40
    OK draw=40
    > SHORT
    OK 2
    7 departs=1/22:00:00 charge=79 target=90 short_kwh=44
    42 departs=2/05:30:00 charge=96 target=100 short_kwh=13

## The protocol
A request is one line of words. The reply is `OK …` or `ERR word explanation`, and a listing is
`OK n` followed by n lines. A time such as `2/05:30:00` is half past five on day 2. A line that isn't
a command, or is over 1,024 bytes, closes the connection.

| Request | What it does |
|-|-|
| `PLUG bus cable percent [key=value …]` | Plugs in a bus with that charge. `B3` is the third cable of the second cabinet. |
| `DEPART bus HH:MM` | Has the bus leave when the clock next shows that time. |
| `UNPLUG bus` | Has the bus leave now. |
| `ALLOW kW` | Sets the site's allowance, from 0 up to `--site-kw`. The draw follows at once. |
| `STATUS [bus]` | Lists the buses, or one of them. |
| `SHORT` | Lists the buses that will leave below their target if nothing is changed, as they'll be then. |
| `MODULES` | Lists the modules, each `open`, `switching` or `connected`, with its bus and power. |
| `SITE` | Gives the time, the draw, the allowance, the limit and the number of buses. |
| `WATCH [n]` | Sends `EVENT n time kind …` lines between replies, from now on or from event n. |
| `ADVANCE span` | Moves the clock on by a span such as `30s`, `5m` or `8h`: a multiple of ten seconds, up to a day. |

A bus's name has up to 32 letters, digits and dashes, and doesn't begin with a dash. PLUG's keys are:

| Key | Meaning | Default | Range |
|-|-|-|-|
| `battery` | Its capacity, in kWh | 400 | 1 to 2,000 |
| `max` | The most that it accepts, in kW | 150 | 1 to 2,000 |
| `target` | The percentage that it needs to leave with | 100 | 0 to 100 |
| `volts` | Its voltage, which the handshake checks | 650 | 1 to 10,000 |
| `insulation` | What the insulation test will measure, in kΩ | 1,000 | 0 or more |

A bus begins with the states `locking`, `handshake` and `insulation_test`. It then either stays in
`failed_voltage` or `failed_insulation`, or is `waiting`, `charging` or `ready`, until it's `leaving`.
Its `spare` is how long it could wait and still reach its target, with its cabinet to itself.

The kinds of event are `plugged`, `passed`, `failed_voltage`, `failed_insulation`, `scheduled`,
`switched`, `progress`, `ready`, `left` and `allowance`.

## What's proved
- The site never draws more than its allowance, after any command or step of the clock.
- A module's switch only moves if it carried no current before that step and carries none after it.
  A module has one switch position, so it can't feed two buses.
- Whenever a cabinet deals out its modules, a bus gets fewer than it asked for only if every module
  went to a bus with no more time to spare, and never gets more. Current only flows to the bus that
  a module was last dealt to. Working out what each bus asks for, its time to spare, and when to
  deal again is only tested.
- A module is never on an empty cable, or on a bus that hasn't passed its checks. What the checks
  pass and fail is only tested.
- A battery is never given more than it accepts, or charged past its target. The curve of what it
  accepts is only tested.

The rest is only tested: that buses do get charged, that the allowance goes to the most urgent first
and isn't wasted, that SHORT matches what then happens, and the protocol. The tests play generated
nights in a small depot, and a whole day in the largest one, with 312 buses, on the built server.
