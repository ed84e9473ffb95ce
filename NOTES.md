# Notes

## Open questions about the spec
- **What if the site's other load alone is over the feeder's capacity in some slot?** No schedule is
  then within all limits, so the result is a certificate, which names those slots and no bus. The
  other reading would be to charge nothing in those slots and carry on.
- **Does a stalled solver still give a schedule?** Here it does, since the buses still have to leave
  charged. The schedule meets every limit, is marked `stalled` and has its own exit code.
- **Is a job impossible if only rounding makes it so?** Here it is: power is set in whole watts, and a
  certificate shows that no schedule in whole watts exists. That differs from "no schedule at all"
  only when the slot length doesn't divide an hour, and then by under one watt-slot for each bus.
  So three buses that need 100 kWh each from 400 kW in one slot of 45 minutes get a certificate.
- **Should load that the buses can't change count toward the tolerance?** Here it does: `optimal` is
  within a billionth of the whole cost. Beside 35,000 slots of 10 MW, a bus can be 15 kW from its
  best power and pass, if `--max-iterations` cuts the solver short. The other reading would be to
  call any gap above 0 `stalled`.
- **Does the feeder's capacity limit export?** Here it doesn't. Other load may be negative, as with
  solar panels, and only the power drawn from the grid is limited.

## Rules that must always hold
1. Every bus leaves with its full energy, by the numbers that are printed.
2. No bus draws more than its charger's limit, gives power back, or charges while it's away.
3. The feeder is never loaded beyond its capacity.
4. I'm told that the job is impossible only if it is, with numbers that I can check myself, and with
   no schedule.
5. The schedule is never further from the flattest one than I'm told.
6. A solver that stalls says so. It never calls its schedule optimal, or the job impossible.

## Other rules
- Columns are found by name, in any order and any case. Other columns, blank lines and spaces around
  a cell are ignored. A line of only spaces or tabs is blank, but one with a comma is a row.
- A file is refused if it repeats a column that's needed.
- An amount that needs more than 3 decimal places is refused, and never rounded. 1.0000 and 1e2 are
  accepted.
- A stay that runs past the last slot, or ends before it starts, is bad input. A stay of no slots is
  allowed, and gets a certificate if the bus needs any energy.
- When the buses are what's short, the certificate's shortfall is the least total that they must go
  without, and it lists each bus that could be the one to go short.
- A certificate's summary gives the listed buses' `energy_kwh` in all, and the most that they can
  get. If only whole watts make the job impossible, it says that in place of the second figure.
- Buses and slots are printed in the order of the input files.
