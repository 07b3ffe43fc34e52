# descale

Decides when to clean the heat exchangers that preheat a refinery's crude. It rebalances the train's
temperatures each day, grows each unit's deposit from its wall temperature and flow speed, and
improves a cleaning calendar by trial. It reports fuel, lost heat, lost production, and the savings
against cleaning at fixed intervals.

## Running it

    stet build -o tmp/descale
    tmp/descale balance examples/refinery.json
    tmp/descale plan examples/refinery.json --save tmp/calendar.csv --daily tmp/daily.csv
    tmp/descale assess examples/refinery.json tmp/calendar.csv --interval 365

- `balance` shows each unit's temperatures with today's deposits, to compare with the real plant.
- `plan` searches for a calendar. `--trials N` (10,000) sets how long, and `--seed N` tries another
  search. The example takes a few seconds, and 40 units over ten years take a minute on four cores.
- `assess` checks and prices a calendar of your own: a CSV file with the columns `unit`, `first_day`
  and, if you like, `last_day`. `plan --save` writes one.

Both `plan` and `assess` compare with the cheapest fixed interval that they find, or with
`--interval DAYS`. `--daily` writes each day's fuel, heat, throughput and deposits as CSV. The exit
code is 1 for a wrong plant or calendar, and 2 for a wrong command or a file that can't be used.

    Next: clean E7, starting 2027-03-23.

    Unit  First day   Last day      Cost  Plant
    E7    2027-03-23  2027-03-28  55,000  running
    E5    2027-04-14  2027-04-19  45,000  running
    E4B   2027-07-17  2027-07-20  30,000  running
    ...

    2027-02-01 to 2030-01-31  This calendar  Every 161 days  No cleaning
    Cleanings                            25              38            0
    Fuel (MWh)                      654,466         653,051      725,710
    Lost heat (MWh)                  87,941          87,040      207,451
    Lost production (t)               6,133          14,383    1,363,428
    Days at furnace limit                29              30          880
    Fuel cost                    20,942,913      20,897,619   23,222,718
    Lost production cost            171,731         402,722   38,175,988
    Cleaning cost                 1,040,000       1,355,000            0
    Total cost                   22,154,644      22,655,341   61,398,706

    This calendar saves 500,697 (2.2%) against cleaning every 161 days.
    On its worst day, heat given up and heat gained differ by 0.000 W.

The search finds a good calendar, and not always the best. It puts no value on how clean the train
is when the period ends, so plan well past the dates that you'll act on.

## The plant file

It's JSON. [examples/pair.json](examples/pair.json) is a small one, and
[examples/refinery.json](examples/refinery.json) has every field. Their numbers are made up. Money is
in any one currency, and a range of dates includes both ends.

| Field | Meaning |
|-|-|
| `period` | The `first` and `last` dates to plan |
| `crews` | How many units can be cleaned at once |
| `shutdowns` | Optional. The `first` and `last` dates of each, when nothing flows, burns or fouls |
| `furnace` | `outlet_c`, `capacity_mw` (heat into the crude), `efficiency` and `fuel_price_per_mwh` |
| `margin_per_tonne` | What a tonne of crude earns, before the furnace's fuel is paid for |
| `crude`, and each of `hot_streams` | `flow_kg_s`, `heat_capacity_kj_kg_k`, `inlet_c`, `route` and an optional `name` |
| `units` | The exchangers, as below |

A `route` lists units in the order that the stream meets them. Each unit is on the crude's route once,
and on one hot stream's once. A step can also be a split into branches that mix again, and splits
can nest: `{"split": [{"share": 0.55, "route": ["E4A"]}, {"share": 0.45, "route": ["E4B"]}]}`.

| A unit's field | Meaning |
|-|-|
| `name`, `area_m2` | |
| `layout` | `counterflow` (the default), or `shell_and_tube` for one shell and an even number of tube passes |
| `crude_film_w_m2k`, `hot_film_w_m2k` | Film coefficients at full flow. Count the tube wall in the hot one |
| `crude_speed_m_s` | The crude's speed in the tubes at full flow |
| `fouling` | `deposition_m2k_w_day` (a), `activation_kj_mol` (E) and `suppression_m2k_w_day` (s, 0 by default) |
| `deposit_m2k_w` | The deposit's resistance on the first day, 0 by default |
| `has_bypass` | Whether it can be cleaned while the plant runs |
| `cleaning_days`, `cleaning_cost` | Whole numbers |

## The model

- A unit passes heat by the effectiveness-NTU method, with
  `1/U = 1/crude film + deposit + 1/hot film`. All the units are solved together, so a hot stream may
  run against the crude. Heat capacities are constant, and pressure drop and the desalter are left out.
- Each day a deposit grows by `a · v^-0.8 · exp(-E / (R · T)) - s · v^0.8`, if that's positive. v is the
  crude's speed in m/s. T is the wall's temperature in kelvin: the crude's mean temperature in the
  unit, plus the heat flux over the crude's film coefficient.
- The furnace heats the crude the rest of the way. If that's beyond its capacity, all the flows are
  cut by the same fraction until it fits. The crude's film falls as the flow to the power 0.8, and the
  hot film as the power 0.6. The crude that's turned away is the lost production.
- Lost heat is what the furnace adds because the crude arrives colder than from a clean train.
- A calendar costs its fuel, its lost production and its cleanings.

## What's proved, checked and tested

**Proved,** of every calendar that the program holds, whether it planned it or read it:
- A unit without a bypass is cleaned only on days of a listed shutdown.
- Cleanings on one day never outnumber the crews, and no unit is cleaned twice at once.
- Each cleaning takes its full number of days, all within the period.
- A cleaning on a given day is refused only if it would break one of those rules.

It's also proved that a plan's total cost is never above that of the fixed intervals beside it.
Working out those costs is only tested, and so is turning dates into day numbers and back.

**Checked on every simulated day** that the plant runs. If either can't be met, the command fails.
- Heat given up by the hot streams matches heat gained by the crude, to one part in a million plus
  one watt.
- The furnace's duty is within its capacity.

**Only tested:**
- The physics, against textbook values and a separate slow model of a two-unit plant. That includes
  that a unit passes no heat while it's cleaned. Nothing has been compared with a real refinery.
- The search, which finds the cheapest of all calendars in a two-week case.
- The fixed-interval calendar, the reading of files and the reports.
