# Reviews

## 2027-01-09, at b26c551

**No bug was found.** These were tried on the built program:
- 341 random plants of up to six units and 400 days, with shutdowns, blackouts, notice, bookings and a
  budget. Every plan kept the rules and its budget, cost what a separate model said, and was assessed the
  same. `assess` refused it with a budget one short, and another crew never made the fixed intervals dearer.
- The edges of `--budget` and `--interval`, periods from one day to 30 years, extreme numbers, and 40 units
  over ten years.
- Odd names for units, through `--save` and back. Calendars and plants that were empty, cut short, doubled
  or misspelled. Outputs that reach an input through a link, and pipes.

### For the owner to decide
The first two follow the rules in README.md and NOTES.md, and bear on the open question there. "The
example" is examples/refinery.json.

1. **A budget can flatter the savings many times over.** Without `--interval`, a fixed calendar that's over
   the budget is passed over. With it, the same calendar is followed until the money runs out. So a whole
   number of weeks can beat the "cheapest" interval, within the same budget. With `plan` on the example:

   | `--budget` | Without `--interval` | With it |
   |-|-|-|
   | 800,000 | every 266 days costs 23,584,518, and the plan saves 1,243,042 | 238 costs 22,852,135, and it saves 401,684 |
   | 200,000 | every 735 days costs 61,398,706, and the plan saves 28,882,298 | 693 costs 38,630,482, and it saves 6,114,074 |
   | 100,000 | every 735 days costs 61,398,706, and the plan saves 18,981,747 | 574 costs 43,628,280, and it saves 1,211,321 |

   In the last two rows, "cleaning every 735 days" cleans nothing at all. Should the cheapest interval be
   chosen from the calendars that stop early too?
2. **The report doesn't say when a fixed calendar stopped early.** `--interval 154 --budget 800000` says that
   the plan "saves 4,217,144 (15.9%) against cleaning every 154 days". That column has only the first 21 of
   the 38 cleanings. Really cleaning every 154 days costs 22,610,383, just 268,907 more than that plan.
   Should the report say so?
3. **Under a tight budget, the seed can matter by much more than README.md's 34,000.** At 400,000 on the
   example, `--seed 5` is 483,777 dearer than `--seed 1`. On the worst random plant, the default seed was
   8% dearer than `--seed 3`. Ten times the trials left most of both gaps. `--interval` can change the plan
   too: at 800,000, `--interval 238` makes it 108,975 dearer. Is trying a few seeds by hand enough?
4. **A tight budget slows the largest plant.** The first plant in test/large.py plans in 98 s on four cores,
   but in five to six minutes with `--budget 900000`. README.md says a minute or two.
