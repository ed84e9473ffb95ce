# Notes

## Rules that must always hold
1. Every bus leaves with its full energy, by the numbers that are printed.
2. The printed powers keep every charger, every cabinet and the feeder within its limit, even after
   rounding or a stall. No bus gives power back, or charges while it's away.
3. I'm told that the job is impossible just when no schedule keeps all limits, cabinets included,
   with numbers that I can check from my files, and with no schedule.
4. The schedule is never further from the flattest one that the limits allow than I'm told.
5. A solver that stalls says so. It never calls its schedule optimal, or the job impossible.
6. The controller can always load a table: it has the header, just one row for each bus in each slot
   of its stay, and one decimal place in every power. A table is a schedule, so the rules above hold
   of its own numbers.
7. A stray quote never makes a whole row of my files vanish unnoticed.
8. A table's time and memory don't grow with the number of cabinets times the slots in which they
   have no bus.

## Other rules
- Columns are found by name, in any order and any case. A file is refused if it repeats a column
  that's needed, and its other columns are ignored.
- Blank lines and spaces around a cell are ignored. A line of only spaces or tabs is blank, but one
  with a comma is a row.
- A carriage return counts as a line break, as a line feed does, both in a cell that's read and in a
  name that's written to a table.
- An amount that needs more than 3 decimal places is refused, and never rounded. 1.0000 and 1e2 are
  accepted.
- A stay that runs past the last slot, or ends before it starts, is bad input. A stay of no slots is
  allowed, and gets a certificate if the bus needs any energy.
- Cabinets' names match exactly, case included. A cabinet with an empty or repeated name is refused,
  and so is a bus whose cabinet isn't listed.
- Without `--cabinets`, the buses' file may have any number of columns called `cabinet`, so long as
  all of their cells are empty.
- With `--cabinets`, the result has the cabinets' fields even if the file lists no cabinet.
- The feeder's capacity doesn't limit export.
- A certificate's summary gives the listed buses' `energy_kwh` in all, and the most that they can
  get from chargers, cabinets and feeder. If only whole watts make the job impossible, it says that
  in place of the second figure.
- `--max-iterations` limits each of a table's two solves. The summary counts the longer one, and
  says `stalled` if either stalls.
