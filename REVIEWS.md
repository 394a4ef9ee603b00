# Reviews
The owner has decided all thirteen points below, which describe the program as it was reviewed.
Points 6 and 7 are fixed, as is the blank line in 13. The others stay as they are, and are in
NOTES.md or README.md.

## 2027-01-07, after DISABLE and ENABLE
**No bug found.** All of this was on the built server.

- 1,600 random depots, of 300 requests each, against a new model of the rules that also works out
  the switches. The replies, STATUS, MODULES and SITE always agreed. The events matched the modules,
  TRY matched SHORT after the same CAP, and SHORT matched the buses that then left short.
- README.md's examples, and the ticket's nights with one module and a whole cabinet disabled.
- Odd lines: huge numbers, other alphabets, bad UTF-8, CRLF, 1,024 and 1,025 bytes, a line in two
  parts, and a last line that's cut short, which isn't run.
- 312 buses, 100 daily caps and 26 modules disabled: SHORT takes 0.2 s and ADVANCE 24h 0.4 s, in
  20 MB. With 17 callers sending DISABLE, ENABLE, ALLOW and SHORT at `--speed 3600`, no disabled
  module gave power, the draw kept to the allowance, and a watcher missed no event.
- A caller that floods or stops reading, 3,000 watchers that hang up, two ADVANCEs at once, a
  shutdown during one, and a restart. I didn't wait out the ten-minute timeout.

### Points that the owner has since decided
Each of these follows the rules as they're written, and most were chosen, but each could hurt.
The examples use `--cabinets 1 --site-kw 240 --speed 0`.

1. **A restart or any caller undoes DISABLE.** After `DISABLE A.m1`, `CAP grid 19:00 23:00 60` and
   a restart, a new bus drew 240 kW, 60 of it from A.m1. A watcher that comes back with `WATCH 5`
   gets `OK` and the new run's fifth event, if there is one, with no sign of the restart.
2. **DISABLE's `OK` doesn't mean that the module is off the bus.** It's `switching bus=7 kw=0` until
   the next step, and any caller's ENABLE before then gave it 60 kW again at once.
3. **A bus that's out of time can still wait five minutes,** if its rival also has twenty seconds or
   less. Add `--modules 1`, and send `PLUG long A1 0 battery=100 max=60 target=59`,
   `DEPART long 21:00`, `PLUG quick A2 0 battery=100 max=60 target=4` and `DEPART quick 20:08`. At
   20:07 quick has `spare=-3m` and long, with 20 s, has the module. Quick leaves with nothing, and
   long at its target. One had to be short, and SHORT says which. But SPEC.md would favor quick, and
   NOTES.md only speaks of a bus waiting "if it has the time".
4. **Time to spare counts disabled modules,** as the ticket asks. Disable A.m2, A.m3 and A.m4.
   - After `PLUG 7 A1 0 battery=1000 max=240 target=60`, `DEPART 7 00:00` and `ADVANCE 1m`, STATUS
     shows `spare=89m` for a bus that will leave 361 kWh short.
   - It also sets who's served. Send `PLUG early A1 0 battery=100 max=240 target=50`,
     `DEPART early 21:00`, `PLUG late A2 0 battery=1000 max=60 target=30` and `DEPART late 01:53`
     instead. Early leaves 2 kWh short, though a cabinet built with one module fills both.
5. **A caller that hangs up without reading can lose a DISABLE.** I sent `SITE`, `SHORT`, `SHORT` and
   `DISABLE A.m2` at once and closed the connection. A.m2 stayed in service.
6. **A bus may be named `EVENT`.** Its line in STATUS is then `EVENT A1 locking …`. That stalled my
   client, which told events from replies by their first word.

## 2027-01-07, a second look
**No bug found.** I looked where the review above didn't, all on the built server.

- The ten-minute timeout, in real time, with 11 kinds of caller. Silent ones, and watchers that had
  begun a line, were closed at 600 s, even while events flowed. Other watchers stayed, as did callers
  that sent a byte every 30 s. No half-sent ALLOW ran.
- "Answers just as today": 300 random depots against the build from before DISABLE, and 300 against
  the one from before caps. Every reply and event was the same, byte for byte.
- 40 days of 312 close rivals. SHORT matched those that left each day, a watcher missed none of
  3,744,000 events, and memory stayed at 23 MB.
- 500 nights of close rivals in one cabinet, most under a tight limit, looking for a module that does
  little but switch. The most was 16 moves in an hour.
- 300 SHORTs at once in the largest depot. All agreed, in 34 s and 48 MB, and SITE didn't wait.
- Odd and out-of-range options, a port in use, and the clock's pace at six speeds from 1 to 3600,
  with the process frozen for 10 s. The clock caught up.
- Each command as a connection's first line, HTTP and TLS strangers, a caller that closes only its
  sending side, and a server that's full of watchers, which says `ERR full` until they go.

### Points that the owner has since decided
These go on from the six above. Each follows the written rules, and you chose most of them, so this
is what they can cost. Each example starts anew with `--cabinets 1 --site-kw 240 --speed 0`.

7. **Booking the next cut under the same name lifts the one in force.** Send `PLUG 7 A1 20`,
   `CAP grid 19:00 23:00 30` and `ADVANCE 1m`. Then `CAP grid 02:00 04:00 30` gives `OK … draw=150`
   in the middle of the first cut. The reply doesn't say that it replaced anything.
8. **A time can land on the wrong day,** and only the day in the reply shows it.
   - After `PLUG 7 A1 20` and `ADVANCE 30m`, `DEPART 7 20:30` means tomorrow. The bus is at 38%, but
     has `spare=1273m` and isn't in SHORT. At the default speed, a minute passes in one real second.
   - After `PLUG 7 A1 20`, `DEPART 7 23:30` and `ADVANCE 1m`, `CAP tomorrow 19:00 23:00 0` cuts the
     power tonight. SHORT goes from nothing to 245 kWh.
9. **A bus that can't make it takes much from another, and gains little.** Send
   `PLUG ok A1 50 target=70`, `DEPART ok 23:00`, `PLUG big A2 0 battery=2000 max=1000` and
   `DEPART big 04:00`. Ok gets 17 of its 80 kWh and leaves at 54%, and big is still short, at 94%.
10. **Switching alone can leave a bus short.** Send `PLUG a A1 0 max=240 target=60`, the same for b
    on A2, and `DEPART` each at 22:03. Bus b leaves 8 kWh short. If its DEPART is held back until
    21:01, they charge in turn and both reach their targets.
11. **TRY can't forecast easing a cap.** Send `PLUG 42 A1 0 battery=1000 max=120 target=60`,
    `DEPART 42 02:00` and `CAP grid 22:00 01:00 0`. `TRY 22:00 01:00 90` says 242 kWh short, but
    after `CAP grid 22:00 01:00 90`, SHORT gives `OK 0`. TRY adds a cap where CAP replaces one.
12. **A bus that failed its checks isn't in SHORT until it has a departure.** After
    `PLUG 7 A1 5 insulation=1` and `ADVANCE 1m`, SHORT gives `OK 0`. After `DEPART 7 06:00`, it says
    380 kWh short, while STATUS shows `spare=378m` beside `failed_insulation`.
13. **A blank line or a lower-case command drops all that follows it.** I sent `SITE`, an empty line
    and `ALLOW 1` at once. The server gave `ERR unknown` and hung up, and the allowance stayed.
