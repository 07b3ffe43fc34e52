# descale

descale tells a refinery when to clean the heat exchangers that warm its crude oil.

A refinery saves fuel by passing its cold crude through a train of exchangers, or *units*, which take heat
from hot streams on their way out. Deposits slowly build up in the units and insulate them. The furnace then
burns more fuel to make up the heat, and once it's at its capacity, crude has to be turned away. Cleaning a
unit cures that, but it costs money and takes the unit out of service for days. It also changes how fast
the others foul.

You describe the plant in a JSON file. descale simulates it a day at a time, tries thousands of cleaning
calendars, and prints the cheapest that it finds. It also says what that saves against cleaning at fixed
intervals. The rules of a calendar are proved, while the physics and the search are only tested, as
[the last section](#whats-proved-and-whats-only-tested) explains.

## Making a plan

Build the program, and plan three years of the example refinery. The plan takes a few seconds.

    stet build -o tmp/descale
    tmp/descale plan examples/refinery.json

It prints this report, whose list of 26 cleanings is cut short here:

    Next: clean E7, starting 2027-02-05.

    Unit  First day   Last day      Cost  Plant
    E7    2027-02-05  2027-02-10  55,000  running
    E7    2027-05-08  2027-05-13  55,000  running
    E4A   2027-05-22  2027-05-25  30,000  running
    ...

    2027-02-01 to 2030-01-31  This calendar  Every 154 days  No cleaning
    Cleanings                            26              38            0
    Fuel (MWh)                      652,718         653,334      725,710
    Lost heat (MWh)                  86,473          87,209      207,451
    Lost production (t)               7,818          12,453    1,363,428
    Days at furnace limit                21              24          880
    Fuel cost                    20,886,972      20,906,691   23,222,718
    Lost production cost            218,900         348,692   38,175,988
    Cleaning cost                 1,085,000       1,355,000            0
    Total cost                   22,190,872      22,610,383   61,398,706

    This calendar saves 419,511 (1.9%) against cleaning every 154 days.
    On its worst day, heat given up and heat gained differ by 0.000 W.

The first line says what to do next. The table compares the plan with the cheapest fixed interval that was
tried, and with no cleaning at all. To plan for your own refinery, copy the example and fill in
[the plant file](#the-plant-file).

A report may end with warnings. There's one for each unit that takes more than 1 kW from the crude on any
day, either under the printed calendar or with no cleaning. They're in the order of `units`, and change no
calendar, figure or exit code. One wrong stream can also make a unit on another stream cool the crude.

    Warning: E5 cools the crude. Check its hot stream.

## The other commands and options

    tmp/descale plan examples/refinery.json --save tmp/calendar.csv --daily tmp/daily.csv
    tmp/descale assess examples/refinery.json tmp/calendar.csv --interval 365
    tmp/descale balance examples/refinery.json

`assess` checks and prices a calendar of your own, and prints the same kind of report as `plan`. The calendar
is a CSV file with the columns `unit`, `first_day` and, if you like, `last_day`. Other columns are skipped,
but a file that has any must have `last_day` too, even if its cells are empty.

`balance` shows each unit's temperatures with today's deposits, so that you can compare them with the real
plant's.

| Option | Commands | What it does |
|-|-|-|
| `--save FILE` | `plan` | Writes the calendar as CSV, which `assess` reads |
| `--trials N` | `plan` | Sets how many calendars to try, which is 10,000 by default |
| `--seed N` | `plan` | Tries another search |
| `--daily FILE` | `plan`, `assess` | Writes each day's fuel, heat, throughput and deposits as CSV |
| `--interval DAYS` | `plan`, `assess` | Compares with this [fixed interval](#the-fixed-intervals), in place of the cheapest |
| `--booked FILE` | `plan`, `assess` | Keeps the [cleanings that can no longer move](#replanning-each-month) |
| `--budget AMOUNT` | `plan`, `assess` | Limits [what's spent on cleanings](#keeping-within-a-budget) |

The exit code is 1 for a wrong plant, calendar or booking, or for going over the budget. It's 2 for a wrong
command or a file that can't be used. A command that gives an option twice is wrong, even with the same value.

## Limits

- The search finds a good calendar, and not always the best. It puts no value on how clean the train is when
  the period ends, so plan well past the dates that you'll act on.
- The order of `units` can change the fixed intervals. The example's saved plan saves 419,511, or 890,155
  with `units` reversed.
- An interval that isn't tried can be cheaper than all that are. On the example with `--budget 100000`,
  574 days costs 43,628,280, and the chosen 490 costs 47,085,168. One that's longer than the period can be
  cheaper too.
- A tight budget slows the whole search. With the default trials on four cores, the first plant in
  [test/large.py](test/large.py), which has 40 units and ten years, took 51 seconds, and 163 with
  `--budget 900000`.
- At that size, each crew up to the number of units adds about four seconds, which a shutdown near the start or
  a tight budget can double. `assess` takes those seconds too, unless it's given `--interval`.
- An output that can't be written is found only after the search, and the report is then lost.
- A booked row with last year's date by mistake is skipped without a word.

## Replanning each month

`plan` and `assess` take `--booked FILE`, a calendar file of the *bookings*, which are the cleanings that can
no longer move. They're kept even if they lose money, and any other cleaning is new.

Say that it's now 10 March, that E7 is being cleaned, and that E5 is booked for April. Write those two rows
as a saved calendar has them, as in [examples/booked.csv](examples/booked.csv). Then start the period today,
and enter today's deposits. This example keeps its old deposits, and adds 30 days' notice and a blackout:

    sed -e 's/2027-02-01/2027-03-10/' \
      -e 's/"crews"/"notice_days": 30, "blackouts": [{"first": "2027-06-15", "last": "2027-07-15"}], &/' \
      examples/refinery.json > tmp/march.json
    tmp/descale plan tmp/march.json --booked examples/booked.csv --save tmp/march.csv

The report marks each cleaning, names the next new one, and prices the bookings alone in its last column:

    Next: clean E4A, starting 2027-07-16.

    Unit  First day   Last day      Cost  Plant             Status
    E7    2027-03-08  2027-03-13  55,000  running           under way
    E5    2027-04-02  2027-04-07  45,000  running           booked
    E4A   2027-07-16  2027-07-19  30,000  running           new
    ...

    2027-03-10 to 2030-01-31  This calendar  Every 210 days  Booked only
    Cleanings                            26              28            2
    ...
    Total cost                   21,338,937      21,703,788   53,869,660

- A booked row that ends before the period is skipped, so next month just add the rows that have been
  booked since. It must still name a unit, and any last day must be right.
- One that begins before the period and ends within it is under way. Its unit is out, has no deposit and
  holds a crew until its last day. Its earlier days count for nothing, but it keeps its true dates and
  its whole cost.
- Bookings need no notice, and otherwise keep every rule of a calendar, including the blackouts.
- `--save` and `--daily` include the bookings. `assess` adds them to its calendar, and passes over any
  row that repeats one of the booked file's. So a saved plan, assessed with the same `--booked` and
  `--interval`, gives the same report.

## Keeping within a budget

`plan` and `assess` take `--budget AMOUNT`, the most that may be spent on cleanings in the whole period.
It's a whole number, 0 or more, and limits the `Cleaning cost` alone. The example's plan spends 1,085,000
without one. With 800,000:

    tmp/descale plan examples/refinery.json --budget 800000

    Next: clean E4B, starting 2027-04-13.
    ...

    2027-02-01 to 2030-01-31  This calendar  Every 238 days  No cleaning
    Cleanings                            20              21            0
    ...
    Cleaning cost                   800,000         780,000            0
    Total cost                   22,352,060      22,852,135   61,398,706

    This calendar saves 500,075 (2.2%) against cleaning every 238 days.
    Cleanings use 800,000 of the budget of 800,000.
    Cleaning every 238 days runs out of money, and leaves out 5 cleanings.

- `plan` looks for the lowest total cost within the budget, and needn't spend it all. A few seeds are worth
  trying: here `--seed 2` is about 40,000 cheaper.
- The fixed intervals keep to the budget too, and stop when the money runs out. If that leaves cleanings
  out of the calendar that's shown, the report says how many. The savings are against what's left of it.
- To see what the budget itself costs, compare the total with that of a plan without one.
- Each booking counts once and at its whole cost, even if it's under way. A skipped row doesn't count.
- Both commands refuse if the bookings alone are over the budget, and so does `assess` if its calendar is,
  together with them. They then give both amounts, and write no file.
- A saved plan, assessed with the same `--budget`, `--booked` and `--interval`, gives the same report.

## The fixed intervals

At a fixed interval, every unit falls due for cleaning once in each interval, which is called a *turn*. The
savings are measured against the cheapest of these ways to do that:

- The intervals are whole weeks, since plants schedule by the week: every one up to a year, and then
  steps of about 4%, until one is as long as the period. `--interval` names a single one, of any number of days.
- Each is tried as if the plant had one crew, then two, and so on up to its own number, or to its
  number of units if that's fewer.
- A turn is late if the days from its due day to the period's last day, counting both, are fewer than
  half the interval. For each number of crews, an interval is tried both with its late turn and as if
  that turn never fell due, for all the units together.
- Each of those is also tried with an early turn, in which all the units without a bypass fall due on the
  period's first day too. It's placed like any other, so it can use a shutdown in the first half interval.
- The bookings are placed first, and all stay however few crews are tried. A unit skips a turn that's
  less than half an interval from the first day of one of its bookings, and starts no fixed cleaning
  that near to one. Fixed cleanings are new, so they keep to the blackouts and the notice.
- With `--budget`, each calendar is followed until the money runs out, with the bookings paid first.

Ties go to the calendar from which the budget leaves out fewest cleanings, then to the shorter interval,
then to fewer crews, then to keeping the late turn, and last to doing without the early turn.

## The plant file

It's JSON. [examples/pair.json](examples/pair.json) is a small one, and
[examples/refinery.json](examples/refinery.json) has every field but `blackouts` and `notice_days`.
Their numbers are made up. Money is in any one currency, and a range of dates includes both ends.

| Field | Meaning |
|-|-|
| `period` | The `first` and `last` dates to plan |
| `crews` | How many units can be cleaned at once |
| `shutdowns` | Optional. The `first` and `last` dates of each, when nothing flows, burns or fouls |
| `blackouts` | Optional. The `first` and `last` dates of each, when nothing may be cleaned, even in a shutdown. They don't stop the plant |
| `notice_days` | No new cleaning starts in this many days at the front of the period, 0 by default |
| `furnace` | `outlet_c`, `capacity_mw` (heat into the crude), `efficiency` and `fuel_price_per_mwh` |
| `margin_per_tonne` | What a tonne of crude earns, before the furnace's fuel is paid for |
| `crude`, and each of `hot_streams` | `flow_kg_s`, `heat_capacity_kj_kg_k`, `inlet_c`, `route` and an optional `name` |
| `units` | The exchangers, as below |

A `route` lists units in the order that the stream meets them. Each unit is on the crude's route once,
and on one hot stream's once. A step can also be a split into branches that mix again, and splits
can nest: `{"split": [{"share": 0.55, "route": ["E4A"]}, {"share": 0.45, "route": ["E4B"]}]}`.

| A unit's field | Meaning |
|-|-|
| `name`, `area_m2` | |
| `layout` | `counterflow` (the default), or `shell_and_tube` for one shell and an even number of tube passes |
| `crude_film_w_m2k`, `hot_film_w_m2k` | Film coefficients at full flow. Count the tube wall in the hot one |
| `crude_speed_m_s` | The crude's speed in the tubes at full flow |
| `fouling` | `deposition_m2k_w_day` (a), `activation_kj_mol` (E) and `suppression_m2k_w_day` (s, 0 by default) |
| `deposit_m2k_w` | The deposit's resistance on the first day, 0 by default |
| `has_bypass` | Whether it can be cleaned while the plant runs |
| `cleaning_days`, `cleaning_cost` | Whole numbers |

## The model

- A unit passes heat by the effectiveness-NTU method, with
  `1/U = 1/crude film + deposit + 1/hot film`. All the units are solved together, so a hot stream may
  run against the crude. Heat capacities are constant, and pressure drop and the desalter are left out.
- Each day a deposit grows by `a · v^-0.8 · exp(-E / (R · T)) - s · v^0.8`, if that's positive, which is a
  threshold law in Polley's form. v is the crude's speed in m/s. T is the wall's temperature in kelvin: the
  crude's mean temperature in the unit, plus the heat flux over the crude's film coefficient.
- The furnace heats the crude the rest of the way. If that's beyond its capacity, all the flows are
  cut by the same fraction until it fits. The crude's film falls as the flow to the power 0.8, and the
  hot film as the power 0.6. The crude that's turned away is the lost production.
- Lost heat is what the furnace adds because the crude arrives colder than from a clean train.
- A calendar costs its fuel, its lost production and its cleanings. Cost also decides who gets a shutdown
  that can't hold every unit, since the search tries other ways to share it out.

## What's proved, and what's only tested

A rule that's *proved* holds for every input, as `stet prove` shows. One that's *tested* held on the cases that
`stet test --scripts` tries. In short:

- **It's proved** that every calendar keeps the plant's rules, the bookings and the budget, and that a plan
  never costs more than the fixed intervals beside it.
- **It's checked on every simulated day** that the heat balances, and that the furnace is within its capacity.
- **It's only tested** that the physics is right, that the search finds a good calendar, and that the text
  which is read and printed is right. Nothing has been compared with a real refinery.

### Calendars
These are proved of every calendar, whether the program planned it or read it. A booking's days before the
period need no shutdown, and may be in a blackout.
- A unit without a bypass is cleaned only on days of a listed shutdown.
- Cleanings on one day never outnumber the crews, and no unit is cleaned twice at once.
- No cleaning has a day in a blackout, and no new one starts within the notice.
- Each cleaning takes its full number of days, and ends within the period. Only a booking may begin before it.
- A cleaning on a given day is refused only if it would break one of those rules, or if its row names no unit
  or has the wrong last day.

The reason that's given for a refusal is only tested.

### Reading the files
These are proved, starting from the fields that the JSON and CSV readers return.
- Every calendar that's priced is under the plant file's own period, crews, shutdowns, blackouts, notice,
  bypasses and cleaning days, with each date turned into the right day.
- The furnace, the prices, and each unit's figures and starting deposit are the file's.
- The bookings are just the booked file's rows, but for those that end before the period.
- `assess` prices the bookings, and just those rows of its own file that don't repeat a booked row.

The readers themselves are only tested. So are the streams' flows, temperatures and routes, and that a good
file is accepted.

### Plans and reports
These are proved, as far as the values that are handed to the report and to the two files.
- `plan` searches with the plant, bookings and options that it was given.
- The plan, the assessed calendar and the fixed intervals each have every booking, once and on its own days.
- Their cleanings never cost more than `--budget`, bookings included. Nothing is reported or written if the
  bookings or the assessed calendar are over it.
- A plan's figures are the forecast of its own calendar, and the report and both files get that one calendar.
- A plan never costs more than the fixed intervals beside it.
- The report's last column is the forecast of the bookings alone.
- `balance` uses today's deposits, with every unit in service.

It's only tested that the command line is read rightly, that a command within the budget is accepted, and that
an output never replaces an input. So is all the text that's printed or saved, including the warnings.

### Comparing with fixed intervals
These are proved.
- The fixed intervals keep the plant's own rules, and no fixed cleaning starts less than half an interval from
  the first day of one of its unit's bookings.
- They cost no more than any fixed calendar that's tried, followed until its money runs out.
- The count of cleanings left out is the number missing from the whole fixed calendar, and is above 0 just
  when that calendar is over the budget.

Which calendars are tried, the days on which they clean, where they stop and how ties are settled are only
tested. So is the rule that another crew never makes them cost more.

### The simulation
These are proved.
- Each day of the period is run once, in order, starting from today's deposits. The plant stops on just the
  days of its shutdowns.
- On each day, a unit that's being cleaned loses its whole deposit, and no other deposit shrinks.
- On no day do heat given up and heat gained differ by more than the figure for the worst day.
- The costs are the fuel and the lost production at the file's prices, rounded, and the exact sum of the
  cleanings' costs.

These are checked on every day that the plant runs, and the command fails if one can't be met. It's proved that
no day gets past the checks. Heat has to match to one part in a million, plus one watt.
- A unit that's being cleaned passes no heat at all.
- Each other unit's duty is what it passes, with that day's deposit, between its two inlet temperatures.
- Heat given up by the hot streams matches heat gained by the crude on its way to the furnace.
- The furnace's duty, which is the heat that the crude still needs, is within its capacity. No crude is turned
  away unless the furnace is full, to one part in ten million.

The rest is only tested. That includes the formula for what a unit passes, following the temperatures along the
routes, carrying the deposits to the next day, and working out and adding up each day's fuel, lost heat and
lost production. It's also only tested that ordinary plants meet the checks, that the plant never runs above
its full flow, and that the figure for the worst day isn't too high.

### How it's tested
- **The physics** is compared with textbook values, and with two slow models that share no code with the
  program. One takes any plant. It's compared day by day on a month of the example, and on random plants of up
  to five units, with nested splits, both layouts, suppression and starting deposits.
- **The reports and both files** are held to that model's rules, figures and warnings on the random plants, with
  and without bookings, blackouts, notice and a budget. Each saved plan must be assessed just as it was planned.
- **The fixed intervals** must be the cheapest of the calendars that the model places. The report must say that
  they ran out of money just when the model's did, and with its count.
- **The search** must find the cheapest of all calendars in a two-week case, with and without a budget, and the
  cheapest way to share a shutdown in random plants, with `units` in either order. The example's shutdown must
  go to E6 when it can't hold E3 too, and no plan may cost more than cleaning nothing new.

The tests of the commands are in [src/commands](src/commands), with a file for each command or rule. Each other
module's tests are beside it in src, and the scripts in [test](test) run the built program.
