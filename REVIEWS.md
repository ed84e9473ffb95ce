# Reviews

## 2027-01-06, at f3aaabc
One bug, of time and memory. I found no wrong schedule, table or certificate, and no panic.

**Tried**
- 19,000 generated jobs with many ties, limits that only just do, solar export and cabinets, as JSON
  and as tables, checked with test/audit.py and test/audit_table.py. A `no table` was only checked
  up to 12 buses. Another 7,000 tables, of up to a year, were checked only for stalls and time. None
  stalled at the default `--max-iterations`.
- About 30 large depots: a year of slots, slots of a minute, round-the-clock service, parked spares,
  a nearly full feeder, rows in other orders, and solves cut short.
- Odd files: byte-order marks, line endings, encodings, stray quotes, odd names and numbers, a file
  that's doubled or cut short, pipes, the table fed back in, and closed or full outputs.

### Bug: with cabinets, one night takes minutes and gigabytes if the site's file covers a year
The input is one night of 300 buses on 100 cabinets, and a year's forecast for the site.

    awk 'BEGIN { print "bus,arrival_slot,departure_slot,energy_kwh,charger_kw,cabinet"
      for (b = 0; b < 300; b++)
        print "E" b "," 60*(6+b%5) "," 60*(16+b%4) "," 200+b%100 ",150,C" b%100 }' > buses.csv
    awk 'BEGIN { print "cabinet,limit_kw"
      for (c = 0; c < 100; c++) print "C" c ",150" }' > cabinets.csv
    awk 'BEGIN { print "slot,capacity_kw,other_load_kw"
      for (t = 0; t < 525600; t++) print t ",20000," 500+t%7*10 }' > year.csv
    head -1441 year.csv > day.csv
    tmp/main buses.csv year.csv --slot-minutes 1 --cabinets cabinets.csv --table

**The right answer** is the table, in seconds. No bus is there after the first day, so the other
slots can't change it, and with day.csv the same bytes take 4 s and 82 MB.

**The program** printed that table after 344 s, in 7.4 GB. The same night in longer slots:

| Slot | A day's site file | A year's | A year's, with no cabinets |
|-|-|-|-|
| 5 minutes | 0.7 s, 17 MB | 74 s, 1.5 GB | 0.9 s, 29 MB |
| 15 minutes | 0.2 s, 28 MB | 24 s, 540 MB | Not timed |

Listing cabinets that no bus uses is as slow. A table for a year of 2 buses a day, in 15-minute
slots, took 1.2 s with just their 2 cabinets listed, and 56 s and 1.5 GB with 300.

### For the owner to decide
These follow README.md, NOTES.md or the rules of CSV, but could hurt a user.
1. **One bus can leave the whole depot without a table.** A van that needs 58.5 kWh in 8 hours from
   a 7.36 kW charger has a schedule, but gets only 58.4 at 7.3 kW. `--table` prints nothing for any
   bus, and exits with 2, the code for a bad file. This is NOTES.md's first open question.
2. **Two ditto marks drop a bus without a warning.** If two rows end with a `note` of just `"`, CSV
   takes all that's between the marks for one cell. The second bus, and any between them, is left
   out, and the code is 0. A spreadsheet's export is safe, but a file typed by hand isn't. Nor is a
   file that's cut off inside its last number: a charger of `100` is read as `10`.
3. **A name like `=1+1` goes into the table as it is,** and a spreadsheet would run it.
4. **A job that just fits can be called impossible.** Three buses that need 100 kWh each from
   400 kW, in one slot of 45 minutes, get a certificate. The summary says that whole watts are why.
5. **`optimal` can be far from level if the solver is cut short.** One bus needs 100 kWh in two
   hours whose other loads are 0 and 50 kW, and 35,038 more slots have 10 MW each. With
   `--max-iterations 1 --table` it gets 55.3 and 44.7 kW, called `optimal`. The best is 75 and 25,
   which it gets by default.
6. **The order of the rows can decide the time.** With 16,000 overlapping stays of two hours, each
   for 100 kWh, on a feeder of 99.994 kW, it's 0.3 s in order of arrival and 29 s in reverse.
   README.md warns of such chains. An ordinary year took about as long in each of three orders.

I couldn't reproduce the stall that README.md mentions, on five chains of 60,000 stays.
