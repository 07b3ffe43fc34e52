# Reviews

## 2027-01-09, at b26c551

**No bug was found.** These were tried on the built program:
- 341 random plants of up to six units and 400 days, with shutdowns, blackouts, notice, bookings and a
  budget. Every plan kept the rules and its budget, cost what a separate model said, and was assessed the
  same. `assess` refused it with a budget one short, and another crew never made the fixed intervals dearer.
- The edges of `--budget` and `--interval`, periods from one day to 30 years, extreme numbers, and 40 units
  over ten years.
- Odd names for units, through `--save` and back. Calendars and plants that were empty, cut short, doubled
  or misspelled. Outputs that reach an input through a link, and pipes.

### For the owner to decide
The first two follow the rules in README.md and NOTES.md, and bear on the open question there. "The
example" is examples/refinery.json.

1. **A budget can flatter the savings many times over.** Without `--interval`, a fixed calendar that's over
   the budget is passed over. With it, the same calendar is followed until the money runs out. So a whole
   number of weeks can beat the "cheapest" interval, within the same budget. With `plan` on the example:

   | `--budget` | Without `--interval` | With it |
   |-|-|-|
   | 800,000 | every 266 days costs 23,584,518, and the plan saves 1,243,042 | 238 costs 22,852,135, and it saves 401,684 |
   | 200,000 | every 735 days costs 61,398,706, and the plan saves 28,882,298 | 693 costs 38,630,482, and it saves 6,114,074 |
   | 100,000 | every 735 days costs 61,398,706, and the plan saves 18,981,747 | 574 costs 43,628,280, and it saves 1,211,321 |

   In the last two rows, "cleaning every 735 days" cleans nothing at all. Should the cheapest interval be
   chosen from the calendars that stop early too?
2. **The report doesn't say when a fixed calendar stopped early.** `--interval 154 --budget 800000` says that
   the plan "saves 4,217,144 (15.9%) against cleaning every 154 days". That column has only the first 21 of
   the 38 cleanings. Really cleaning every 154 days costs 22,610,383, just 268,907 more than that plan.
   Should the report say so?
3. **Under a tight budget, the seed can matter by much more than README.md's 34,000.** At 400,000 on the
   example, `--seed 5` is 483,777 dearer than `--seed 1`. On the worst random plant, the default seed was
   8% dearer than `--seed 3`. Ten times the trials left most of both gaps. `--interval` can change the plan
   too: at 800,000, `--interval 238` makes it 108,975 dearer. Is trying a few seeds by hand enough?
4. **A tight budget slows the largest plant.** The first plant in test/large.py plans in 98 s on four cores,
   but in five to six minutes with `--budget 900000`. README.md says a minute or two.

## 2027-01-09, at a968fee

**One bug was found.** This review looked where the last one didn't. These were tried on the built program:
- How good the plans are: 120 variants of the example, against a separate model, three more seeds, and every
  single cleaning that could be added, dropped or moved. No such change gained more than 467. Then shutdowns
  of 5 to 13 days, and the units in other orders.
- Replanning the example for 36 months running, with its deposits, bookings and budget carried forward. The
  money added up to within 3 each month.
- 830 plant files with one field wrong, missing or doubled. Calendars as spreadsheets write them, with notes,
  stray quotes and other forms of date. Prices up to a billion times larger.
- Every weekend blacked out, 40 crews, one core, a full disk, a run that's killed, and a plant that's
  replaced during a run.

### The bug
**When a shutdown has room for just one of two units without a bypass, `plan` keeps the one that's first in
the file, though the other would save far more.** Cut the example's shutdown to ten days, so that it holds
E3 (5 days) or E6 (7 days):

    sed 's/2028-09-19/2028-09-13/' examples/refinery.json > tmp/short.json
    tmp/main plan tmp/short.json --save tmp/short.csv

- **What it did:** it cleans E3 and never E6, for 23,179,528, with no warning. Of seeds 1 to 20, 18 choose E3.
- **The right answer:** clean E6, for about 22,420,000. In the saved calendar, put E6 in place of E3 on
  2028-09-04, and start the next two rows two days later. `assess` takes that, and prices it at 22,486,785.
  With `units` reversed, which is the same plant, seeds 1 to 10 all choose E6, and seed 1 costs 22,418,431.
- **Why it's a bug:** README.md promises a good calendar and not the best, but this one wastes 761,097, which is
  more than the 475,795 that it says it saves. Even plain fixed intervals around a booking of E6 beat it, at
  22,857,581. Which unit gets the shutdown can't be put right later, and trying a few seeds seldom shows it.
- Shutdowns of 7, 9 and 11 days do the same. With `capacity_mw` at 23, the waste is 1,484,961 (5.8%). On
  tmp/short.json, `--trials 100000` does find E6.

### For the owner to decide
5. **Replanning just before a shutdown can flatter the savings eightfold.** No unit falls due until one interval
   in, as NOTES.md says, so the fixed intervals miss a shutdown in their first half interval. Plan the example
   from 2028-09-01 to 2031-08-31, with that day's deposits from its own `--daily` file. It "saves" 3,348,284
   against fixed intervals that never clean E3 or E6. With those two booked in the shutdown, it saves 405,874.
   Should fixed intervals use such a shutdown?
6. **The order of `units` can double the savings.** `assess` says that the example's saved plan saves 435,089,
   or 905,733 with `units` reversed, both against "every 154 days". Units that fall due together choose their
   days in the file's order, which neither README.md nor NOTES.md says. Should the order matter?
7. **Two slips drop a booking with no warning.** With `--booked a.csv --booked b.csv`, only b.csv is read. And a
   booked row with last year's date by mistake, and no last day, is skipped like any old row. Should the
   first be refused, and should the report count the skipped rows?
8. **An output that can't be written is found only after the search.** On the first plant in test/large.py,
   `--save nodir/c.csv` works for 85 s, and then exits with 2 and no report. Should it be checked first?
