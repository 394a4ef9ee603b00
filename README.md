# Bus depot chargers
A TCP server that plays the charging cabinets of a bus depot. SPEC.md has the brief, and NOTES.md
the rules.
