# Notes

## Open questions about the spec
- Should a header be refused if it may have swallowed a row, though few commas are inside its cells?
  The lines `cabinet,limit_kw,"note` and `C1",70,ok` make one header of five cells, and no row. The
  rule about commas would read that, but rule 9 forbids it. For now a header of several lines is
  also refused if the file's lines that have commas all have the same number: enough for the needed
  columns and one more, but fewer than there are between the header's cells.
- Should a table be the very flattest when the other load isn't in tenths? Slots whose loads round
  up to the same tenth count as tied, and the solver's float noise picks among them. So a change in
  the solver can move such a table's cost up or down, by about one part in 100 million. Breaking
  those ties exactly would slow ordinary tables, so for now the summary's gap just includes it.

## Rules that must always hold
1. Every bus leaves with its full energy, by the numbers that are printed.
2. No bus draws more than its charger's limit, gives power back, or charges while it's away.
3. The feeder is never loaded beyond its capacity.
4. No cabinet is ever over its limit, by the printed powers, even after rounding or a stall.
5. I'm told that the job is impossible just when no schedule keeps all limits, cabinets included,
   with numbers that I can check from my files, and with no schedule.
6. The schedule is never further from the flattest one that the limits allow than I'm told.
7. A solver that stalls says so. It never calls its schedule optimal, or the job impossible.
8. The controller can always load a table: it has the header, just one row for each bus in each slot
   of its stay, and one decimal place in every power. A table is a schedule, so the rules above hold
   of its own numbers.
9. A stray quote never makes a whole row of my files vanish unnoticed.
10. A table's time and memory don't grow with the number of cabinets times the slots in which they
    have no bus.

## Other rules
- Columns are found by name, in any order and any case. Other columns, blank lines and spaces around
  a cell are ignored. A line of only spaces or tabs is blank, but one with a comma is a row.
- A row runs over more than one line if a cell has a line feed or a carriage return in it.
- `--table` may be given twice, since it has no value.
- A file is refused if it repeats a column that's needed.
- Cabinets' names match exactly, case included, apart from surrounding spaces. A cabinet with an
  empty or repeated name is refused, and so is a bus whose cabinet isn't listed.
- Without `--cabinets`, a bus that names a cabinet is refused, in any column called `cabinet`. If
  all such cells are empty, they're ignored.
- With `--cabinets`, the result has the cabinets' fields even if the file lists no cabinet.
- An amount that needs more than 3 decimal places is refused, and never rounded. 1.0000 and 1e2 are
  accepted.
- A stay that runs past the last slot, or ends before it starts, is bad input. A stay of no slots is
  allowed, and gets a certificate if the bus needs any energy.
- If the other load alone is over the feeder's capacity in some slot, the result is a certificate
  that names just those slots, and no bus or cabinet.
- The feeder's capacity doesn't limit export.
- Feasibility is in whole watts. So three buses that need 100 kWh each from 400 kW in one slot of 45
  minutes get a certificate.
- The tolerance for `optimal` is on the whole cost, including load that the buses can't change.
- When the buses are what's short, the certificate's shortfall is the least total that they must go
  without, and it lists each bus that could be the one to go short. Of the certificates that show
  it, that's the one with the fewest buses, then full slots, then cabinet rows.
- A certificate's summary gives the listed buses' `energy_kwh` in all, and the most that they can
  get from chargers, cabinets and feeder. If only whole watts make the job impossible, it says that
  in place of the second figure.
- Buses, slots and cabinets are printed in the order of the input files.
- If all of the JSON's powers are whole tenths of a kilowatt, `--table` prints just those. Otherwise
  the job is planned again in tenths, and a power can differ from the JSON's by more than 0.1 kW.
- A table's summary has the table's own peak and gap. It says `optimal` only within the usual
  tolerance, and `rounded`, still with code 0, if the steps of 0.1 kW cost more than that.
- `--max-iterations` limits each of a table's two solves. The summary counts the longer one, and
  says `stalled` if either stalls.
- In a table, a carriage return in a name counts as a line break. A name is never altered, even if
  a spreadsheet would take it for a formula.
