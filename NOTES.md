# Notes

## Rules that must always hold
"Every calendar" means the plan, the assessed calendar and the fixed intervals.

1. Every calendar keeps the plant's rules on each day of the period.
   - A unit without a bypass is cleaned only during a listed shutdown.
   - Cleanings never outnumber the crews, even during a shutdown.
   - Each cleaning takes its full number of days, and its unit passes no heat on any of them.
   - No cleaning has a day in a blackout, even during a shutdown, and no new one starts within the notice.
2. Every calendar has each booking that isn't skipped, once and on its own days, even if it loses money.
3. Every calendar keeps its cleanings within `--budget`. Each of those bookings counts at its whole cost,
   even if it's under way.
4. Each day, the heat that the hot streams give up matches the heat that the crude gains, to one part
   in a million, plus one watt.
5. The furnace is never asked for more than its capacity.
6. A report's figures are those of the calendar that's printed. So a saved plan, assessed with the same
   `--budget`, `--booked` and `--interval`, gives the same report.
7. The plan never costs more than the fixed intervals in its report, and they never cost more than another
   fixed calendar that's tried, followed until its money runs out.
8. Giving a plant that has a crew more crews never makes its fixed intervals cost more.
9. The report says so whenever the budget cut its fixed calendar short, and only then.
10. A unit that cools the crude is named even if the calendar or its bookings keep it out of service
    all the time.

## Other rules

### The plant
- An unknown field in the plant file is refused, and `has_bypass` has no default.
- A split's shares must add up to within 0.005 of 1, and are then scaled to exactly 1.
- A plant whose numbers are so extreme that a deposit or a cost overflows is refused, with exit code 1.
- Shutdowns that touch or overlap count as one, and the days of one outside the period are ignored.
- A unit with a bypass may be cleaned during a shutdown, or across its edge, and then takes a crew.
- A unit is bypassed only while it's being cleaned. It's then bypassed on both sides, and the splits don't
  change. So a plan may clean a unit that cools the crude back to back, just to keep it out.
- A hot stream that arrives colder than the crude takes heat from it.

### The figures
- A listed shutdown doesn't count as lost production.
- Lost heat is measured against a clean train at the throughput that it could run, and can be negative.
- Crude that leaves the train above the furnace's outlet temperature needs no fuel, and the extra degrees
  never count as lost heat.
- Each of the three costs is rounded to a whole unit of money before they're added.
- The daily file shows a deposit of 0 from a cleaning's first day.
- The `Plant` column of a cleaning that's under way describes only its days in the period.
- The same plant, options and seed give the same plan, on any number of cores.

### The fixed intervals
- Every unit first falls due one interval into the period, whatever its deposit, unless it has an early
  turn. It's cleaned on the nearest day that the rules allow, at least half an interval after its last
  cleaning began, and misses its turn if there's none within half an interval.
- Units without a bypass choose their days first, and go to the front of the shutdown. Otherwise they
  choose in the order of `units`, each for all its turns.
- When fewer crews are tried, a fixed cleaning uses only days on which fewer than that many crews are
  already at work.
- When a fixed calendar runs out of money, its latest new cleanings are left out until the rest fit. Of
  two that start on one day, the later in `units` is left out first.
- The cheapest fixed interval may be one so long that nothing new is cleaned. So may one that's named,
  if its only turn is late, or the budget is too small.

### Options and files
- A budget is written without commas, and can be up to 2^63 - 1. If the bookings alone are over it,
  `assess` gives their cost, and not that of its whole calendar.
- A calendar's row repeats a booked row if it has the same unit and first day, even if that row is
  skipped or only one of the two gives a last day. A wrong last day is still refused.
- A booked row that ends after the period is refused.
- A refused row is given one reason, except that one in both a blackout and the notice is given both.
- An output never replaces an input, such as the booked file, or the other output, and a command that
  asks for that changes no file that was there. The calendar is written first, and stays if the daily
  file then fails.
- `--save` and `--daily` can write to /dev/stdout, but not to a named pipe or to `>(command)`.
