# Notes

## Open questions about the spec
- **Which law grows the deposits?** The spec names only wall temperature and flow speed. We use a
  threshold law in Polley's form, and never let a deposit shrink without a cleaning.
- **What is lost production?** We take it to be the crude that's turned away because the furnace is
  at its capacity. A listed shutdown isn't counted, since no calendar can change it.
- **Which fixed interval are the savings measured against?** The cheapest that we find, so that they
  aren't flattered, unless the user names one.
- **Are there more crews during a shutdown?** We assume not.
- **What is the tolerance of the heat balance?** We use one part in a million, plus one watt.

## Rules that must always hold
1. A unit without a bypass is cleaned only while the plant is in a listed shutdown.
2. There are never more cleanings on one day than there are crews.
3. Every cleaning takes its full number of days, and its unit passes no heat on any of them.
4. Each day, the heat that the hot streams give up matches the heat that the crude gains.
5. The furnace is never asked for more than its capacity.
6. The plan never costs more than the fixed intervals that it's compared with, and its figures are
   those of the calendar that's printed.
