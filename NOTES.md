# Notes

## Open questions about the spec
- Should the intervals that are tried go on past the period's length? They stop at the first that's as long,
  as they did before the early turn. A longer `--interval` can now be cheaper than any of them, if its early
  turn reaches a shutdown in the second half of the period and no other cleaning pays.

## Rules that must always hold
1. A unit without a bypass is cleaned only while the plant is in a listed shutdown.
2. There are never more cleanings on one day than there are crews. A shutdown brings no more crews.
3. Every cleaning takes its full number of days, and its unit passes no heat on any of them.
4. Each day, the heat that the hot streams give up matches the heat that the crude gains, to one part
   in a million, plus one watt.
5. The furnace is never asked for more than its capacity.
6. The plan never costs more than the fixed intervals that it's compared with, and its figures are
   those of the calendar that's printed.
7. The fixed intervals keep every rule of a calendar.
8. Giving a plant that has a crew more crews never makes its fixed intervals cost more.
9. A unit that cools the crude is named even if the calendar or its bookings keep it out of service
   all the time.
10. Every booking that isn't skipped is in the plan, in the assessed calendar and in the fixed
    intervals, once and on its own days, even if it loses money.
11. No cleaning has a day in a blackout, even during a shutdown, and no new one starts within the notice.
12. Neither the plan, the assessed calendar nor the fixed intervals spend more on cleanings than
    `--budget`. Each booking that isn't skipped counts once, at its whole cost, even if it's under way.
13. A saved plan, assessed with the same `--budget`, `--booked` and `--interval`, gives the same report.
14. No fixed calendar that's tried, followed until its money runs out, costs less than the one in the
    report.
15. The report says so whenever the budget cut its fixed calendar short, and only then.

These are rules about the days of the period. A booking that's under way needs no shutdown, and breaks
no blackout, on its days before the period.

## Other rules
- Deposits grow by a threshold law in Polley's form, and never shrink without a cleaning.
- Lost production is only the crude that a full furnace turns away. A listed shutdown isn't counted.
- Only whole weeks are tried as fixed intervals, even where a day between two would be cheaper.
- There's no bypass without a cleaning. So a plan may clean a unit that cools the crude back to back,
  just to keep it out, and lost heat can be negative.
- At fixed intervals, every unit first falls due one interval into the period, whatever its deposit,
  unless it has an early turn. It's cleaned on the nearest day that the rules allow, at least half an
  interval after its last cleaning began, and misses its turn if there's none within half an interval.
  Units without a bypass choose first, and go to the front of the shutdown. Otherwise they choose in the
  order of `units`, each for all its turns, so that order can change the savings.
- The bookings are placed before any fixed cleaning. A unit skips a turn that's less than half an
  interval from the first day of one of its bookings, and starts no fixed cleaning that near to one.
  Just half an interval away is far enough.
- When fewer crews are tried, every booking stays, and a fixed cleaning uses only days on which fewer
  than that many crews are already at work.
- The cheapest fixed interval may be one so long that nothing new is cleaned. So may one that's named,
  if its only turn is late, or the budget is too small.
- When a fixed calendar runs out of money, its latest new cleanings are left out until the rest fit. Of
  two that start on one day, the later in `units` is left out first.
- A budget is written without commas, and can be up to 2^63 - 1. If the bookings alone are over it,
  `assess` gives their cost, and not that of its whole calendar.
- A booked row that ends before the period is skipped, and one that ends after it is refused. A booking
  that starts on the period's first day is `booked`, and not `under way`.
- A calendar's row repeats a booked row if it has the same unit and first day, even if that row is
  skipped or only one of the two gives a last day. A wrong last day is still refused.
- The `Plant` column of a cleaning that's under way describes only its days in the period.
- A refused row is given one reason, except that one in both a blackout and the notice is given both.
- Shutdowns that touch or overlap count as one, and the days of one outside the period are ignored.
- A unit with a bypass may be cleaned during a shutdown, or across its edge, and then takes a crew.
- A cleaning removes the whole deposit. The daily file shows 0 from its first day.
- A unit that's being cleaned is bypassed on both sides, and the splits don't change.
- A hot stream that arrives colder than the crude takes heat from it. Crude that leaves the train
  above the furnace's outlet temperature needs no fuel, and the extra degrees never count as lost heat.
- Lost heat is measured against a train with no deposits at all, at the throughput that it could run.
- A split's shares must add up to within 0.005 of 1, and are then scaled to exactly 1.
- An unknown field in the plant file is refused, and `has_bypass` has no default.
- A plant whose numbers are so extreme that a deposit or a cost overflows is refused, with exit code 1.
- Each of the three costs is rounded to a whole unit of money before they're added.
- The same plant, options and seed give the same plan, on any number of cores.
- An output never replaces an input, such as the booked file, or the other output, and a command that
  asks for that changes no file that was there. The calendar is written first, and stays if the daily
  file then fails.
- `--save` and `--daily` can write to /dev/stdout, but not to a named pipe or to `>(command)`.
