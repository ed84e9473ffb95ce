# Reviews

## 2027-01-06, at f3aaabc
One bug, of time and memory. I found no wrong schedule, table or certificate, and no panic.

**Tried**
- 19,000 generated jobs with many ties, limits that only just do, solar export and cabinets, as JSON
  and as tables, checked with test/audit.py and test/audit_table.py. A `no table` was only checked
  up to 12 buses. Another 7,000 tables, of up to a year, were checked only for stalls and time. None
  stalled at the default `--max-iterations`.
- About 30 large depots: a year of slots, slots of a minute, round-the-clock service, parked spares,
  a nearly full feeder, rows in other orders, and solves cut short.
- Odd files: byte-order marks, line endings, encodings, stray quotes, odd names and numbers, a file
  that's doubled or cut short, pipes, the table fed back in, and closed or full outputs.

### Bug: with cabinets, one night takes minutes and gigabytes if the site's file covers a year
The input is one night of 300 buses on 100 cabinets, and a year's forecast for the site.

    awk 'BEGIN { print "bus,arrival_slot,departure_slot,energy_kwh,charger_kw,cabinet"
      for (b = 0; b < 300; b++)
        print "E" b "," 60*(6+b%5) "," 60*(16+b%4) "," 200+b%100 ",150,C" b%100 }' > buses.csv
    awk 'BEGIN { print "cabinet,limit_kw"
      for (c = 0; c < 100; c++) print "C" c ",150" }' > cabinets.csv
    awk 'BEGIN { print "slot,capacity_kw,other_load_kw"
      for (t = 0; t < 525600; t++) print t ",20000," 500+t%7*10 }' > year.csv
    head -1441 year.csv > day.csv
    tmp/main buses.csv year.csv --slot-minutes 1 --cabinets cabinets.csv --table

**The right answer** is the table, in seconds. No bus is there after the first day, so the other
slots can't change it, and with day.csv the same bytes take 4 s and 82 MB.

**The program** printed that table after 344 s, in 7.4 GB. The same night in longer slots:

| Slot | A day's site file | A year's | A year's, with no cabinets |
|-|-|-|-|
| 5 minutes | 0.7 s, 17 MB | 74 s, 1.5 GB | 0.9 s, 29 MB |
| 15 minutes | 0.2 s, 28 MB | 24 s, 540 MB | Not timed |

Listing cabinets that no bus uses is as slow. A table for a year of 2 buses a day, in 15-minute
slots, took 1.2 s with just their 2 cabinets listed, and 56 s and 1.5 GB with 300.

### For the owner to decide
These follow README.md, NOTES.md or the rules of CSV, but could hurt a user.
1. **One bus can leave the whole depot without a table.** A van that needs 58.5 kWh in 8 hours from
   a 7.36 kW charger has a schedule, but gets only 58.4 at 7.3 kW. `--table` prints nothing for any
   bus, and exits with 2, the code for a bad file. This is NOTES.md's first open question.
2. **Two ditto marks drop a bus without a warning.** If two rows end with a `note` of just `"`, CSV
   takes all that's between the marks for one cell. The second bus, and any between them, is left
   out, and the code is 0. A spreadsheet's export is safe, but a file typed by hand isn't. Nor is a
   file that's cut off inside its last number: a charger of `100` is read as `10`.
3. **A name like `=1+1` goes into the table as it is,** and a spreadsheet would run it.
4. **A job that just fits can be called impossible.** Three buses that need 100 kWh each from
   400 kW, in one slot of 45 minutes, get a certificate. The summary says that whole watts are why.
5. **`optimal` can be far from level if the solver is cut short.** One bus needs 100 kWh in two
   hours whose other loads are 0 and 50 kW, and 35,038 more slots have 10 MW each. With
   `--max-iterations 1 --table` it gets 55.3 and 44.7 kW, called `optimal`. The best is 75 and 25,
   which it gets by default.
6. **The order of the rows can decide the time.** With 16,000 overlapping stays of two hours, each
   for 100 kWh, on a feeder of 99.994 kW, it's 0.3 s in order of arrival and 29 s in reverse.
   README.md warns of such chains. An ordinary year took about as long in each of three orders.

I couldn't reproduce the stall that README.md mentions, on five chains of 60,000 stays.

## 2027-01-06, a second look, at 67c4196
One more bug, of time. I found no wrong schedule, table or certificate, and no panic. The code is
the same as at the first review, so that one's bug and its six points still stand.

**Tried**
- 170,000 jobs that are known to have a schedule, half of them as tables, checked only for code 0
  and the count of iterations. Their amounts are counted in single watts or tenths, so that one step
  out of place would show as a stall. 20,000 have a level right where the rounding or the prices
  draw a line. None stalled.
- 2,700 depots of up to 800 buses or a year, checked only for stalls, panics and time: short top-ups
  through the day, weekends parked, outages, a different cabinet on each visit, and a net load near
  0. Two were stopped at 100 s, and ended when run again as JSON. Then about 100 runs that differ in
  one thing: the number of cabinets, a parked spare, the feeder's capacity or the order of the rows.
- 5,000 sets of files built from a known answer, with shuffled columns, padding, optional quotes,
  and names made of commas, quotes, line breaks and control characters. Every table was exact, and
  every name came back in the table and the JSON.
- Options that are repeated, misspelt or at their limits, files swapped or behind links, a site with
  no slots, chargers and cabinets of 1,000,000 kW, and a closed or full standard error.

### Bug: one bus parked on a large cabinet turns seconds into minutes
The input is a month of 600 buses that top up 8 times a day under one shared limit, and one spare
that's plugged in all month.

    awk 'BEGIN { print "bus,arrival_slot,departure_slot,energy_kwh,charger_kw,cabinet"
      print "spare,0,4320,100,150,C1"
      for (d = 0; d < 30; d++) for (b = 0; b < 600; b++) for (v = 0; v < 8; v++) {
        t = 144*d + 36 + 12*v + b%12
        print "E" b "-" d "-" v "," t "," t+2+b%2 "," 20+b%17 ",150,C1" } }' > buses.csv
    awk 'BEGIN { print "slot,capacity_kw,other_load_kw"
      for (t = 0; t < 4320; t++) print t ",40000," 500+t%7*10 }' > site.csv
    printf 'cabinet,limit_kw\nC1,30000\n' > cabinets.csv
    tmp/main buses.csv site.csv --slot-minutes 10 --cabinets cabinets.csv --table

**The right answer** is a table, in seconds. The cabinet peaks at 8,340 of its 30,000 kW, so it
can't matter whether the spare is on it. With the spare's `cabinet` cell empty, the table takes 6 s
and the JSON 3 s, with the same cost. That table keeps every limit of this job too.

**The program** printed a right table after 281 s, and the JSON after 137 s. With 300 buses, the
JSON takes 26 s in place of 2 s, and over 90 days 75 s in place of 8 s. It takes a large cabinet:
the month of 300 buses on 4 cabinets takes 3 s. README.md's timings show that cabinets that are
never empty cost more, but not that one row can make a job take 45 times as long.

### For the owner to decide
1. **A second `--cabinets` replaces the first, without a warning.** In example/cabinets/, passing
   cabinets-small.csv and then cabinets.csv gives a table that draws 100 kW from C1, with code 0,
   though the first file allows 70. A second `--slot-minutes` does the same.
2. **A bus that comes in twice can't have its own name in the table.** Each row of the buses' file
   needs a new name, and the table prints that name. So the controller gets something like `E101-2`,
   and has to know that it means E101.
3. **An ordinary timetable can be the slow chain that README.md warns of.** For a year of 100 buses
   that come and go round the clock, in 15-minute slots, the best peak is 1,380.3 kW. A feeder of
   1,400 kW takes 13 to 15 s, one of 1,381 kW takes 38 to 47 s, and the certificate for 1,380 kW
   takes 30 to 58 s. Someone who is sizing a feeder would try just those.

README.md's stall on 60,000 stays is real. Give `first` slot 0 alone, and each other bus slots t and
t + 1, all for 100 kWh, with chargers of 100 and 200 kW and an other load of −100 kW. A load of 0
everywhere is possible. It says `stalled`, with code 3 and a peak of 1 W, or 0.1 kW in a table. A
chain of 45,000 is `optimal`.
