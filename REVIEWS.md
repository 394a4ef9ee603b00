# Reviews

## 2027-01-07, after DISABLE and ENABLE
**No bug found.** All of this was on the built server.

- 1,600 random depots, of 300 requests each, against a new model of the rules that also works out
  the switches. The replies, STATUS, MODULES and SITE always agreed. The events matched the modules,
  TRY matched SHORT after the same CAP, and SHORT matched the buses that then left short.
- README.md's examples, and the ticket's nights with one module and a whole cabinet disabled.
- Odd lines: huge numbers, other alphabets, bad UTF-8, CRLF, 1,024 and 1,025 bytes, a line in two
  parts, and a last line that's cut short, which isn't run.
- 312 buses, 100 daily caps and 26 modules disabled: SHORT takes 0.2 s and ADVANCE 24h 0.4 s, in
  20 MB. With 17 callers sending DISABLE, ENABLE, ALLOW and SHORT at `--speed 3600`, no disabled
  module gave power, the draw kept to the allowance, and a watcher missed no event.
- A caller that floods or stops reading, 3,000 watchers that hang up, two ADVANCEs at once, a
  shutdown during one, and a restart. I didn't wait out the ten-minute timeout.

### For the owner to decide
Each of these follows the rules as they're written, and most were chosen, but each could hurt.
The examples use `--cabinets 1 --site-kw 240 --speed 0`.

1. **A restart or any caller undoes DISABLE.** After `DISABLE A.m1`, `CAP grid 19:00 23:00 60` and
   a restart, a new bus drew 240 kW, 60 of it from A.m1. A watcher that comes back with `WATCH 5`
   gets `OK` and the new run's fifth event, if there is one, with no sign of the restart.
2. **DISABLE's `OK` doesn't mean that the module is off the bus.** It's `switching bus=7 kw=0` until
   the next step, and any caller's ENABLE before then gave it 60 kW again at once.
3. **A bus that's out of time can still wait five minutes,** if its rival also has twenty seconds or
   less. Add `--modules 1`, and send `PLUG long A1 0 battery=100 max=60 target=59`,
   `DEPART long 21:00`, `PLUG quick A2 0 battery=100 max=60 target=4` and `DEPART quick 20:08`. At
   20:07 quick has `spare=-3m` and long, with 20 s, has the module. Quick leaves with nothing, and
   long at its target. One had to be short, and SHORT says which. But SPEC.md would favor quick, and
   NOTES.md only speaks of a bus waiting "if it has the time".
4. **Time to spare counts disabled modules,** as the ticket asks. Disable A.m2, A.m3 and A.m4.
   - After `PLUG 7 A1 0 battery=1000 max=240 target=60`, `DEPART 7 00:00` and `ADVANCE 1m`, STATUS
     shows `spare=89m` for a bus that will leave 361 kWh short.
   - It also sets who's served. Send `PLUG early A1 0 battery=100 max=240 target=50`,
     `DEPART early 21:00`, `PLUG late A2 0 battery=1000 max=60 target=30` and `DEPART late 01:53`
     instead. Early leaves 2 kWh short, though a cabinet built with one module fills both.
5. **A caller that hangs up without reading can lose a DISABLE.** I sent `SITE`, `SHORT`, `SHORT` and
   `DISABLE A.m2` at once and closed the connection. A.m2 stayed in service.
6. **A bus may be named `EVENT`.** Its line in STATUS is then `EVENT A1 locking …`. That stalled my
   client, which told events from replies by their first word.
