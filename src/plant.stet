// The plant that the specialists describe, and the reading and checking of its file.
import format
import json { Json }
import time { Date }
import ./calendar { Job, Length, Rules, Span }
import ./exchanger { Celsius, Exchanger, NonNegative, Positive }
import ./stream { Stream, WrittenStep }

type Name = Text
  where not it.is_empty() and it == it.trim() and not it.chars.any(c => c.is_unsafe_to_print()),
    "must be printable text with no spaces around it"

type Efficiency = F64 where 0.0 < it <= 1.0, "must be above 0 and at most 1"

// Both dates are included.
pub data Period { first: Date, last: Date } where first <= last, "can't end before it begins"

// How many days after the period's first the date is.
pub spec fn Period.number_of(self, date: Date) -> Int { date.day_number() - @first.day_number() }

pub fn Period.day_of(self, date: Date) -> Int {
  claim result == @number_of(date)

  time.days_between(@first, date)
}

pub fn Period.date_of(self, day: Int) -> Date {
  claim @number_of(result) == day

  @first.plus_days(day) else panic("only the days of the period and of its cleanings are shown")
}

pub fn Period.dates_of(self, span: Span) -> Period {
  claim @number_of(result.first) == span.start and @number_of(result.last) == span.end - 1

  Period { first: @date_of(span.start), last: @date_of(span.end - 1) }
}

fn Period.span_of(self, other: Period) -> Span {
  Span { start: @day_of(other.first), end: @day_of(other.last) + 1 }
}

// The capacity is the heat that the crude can absorb, and not the fuel that's fired.
pub data Furnace {
  outlet_c: Celsius,
  capacity_mw: Positive,
  efficiency: Efficiency,
  fuel_price_per_mwh: NonNegative,
}

data WrittenStream {
  name: Text = "",
  flow_kg_s: Positive,
  heat_capacity_kj_kg_k: Positive,
  inlet_c: Celsius,
  route: List<WrittenStep>,
}

data WrittenUnit {
  name: Name,
  exchanger: format.Flat<Exchanger>,
  deposit_m2k_w: NonNegative = 0.0,
  has_bypass: Bool,
  cleaning_days: Length,
  cleaning_cost: Size,
}

data WrittenPlant is Json {
  period: Period,
  crews: Size,
  shutdowns: List<Period> = [],
  blackouts: List<Period> = [],
  notice_days: Size = 0,
  furnace: Furnace,
  margin_per_tonne: NonNegative,
  crude: WrittenStream,
  hot_streams: List<WrittenStream>,
  units: List<WrittenUnit>,
}

// The heat rates are those through this unit at full throughput. `hot_stream` is a position in the
// plant's `hot_streams`.
pub data Unit {
  name: Text,
  exchanger: Exchanger,
  first_deposit: F64,
  cleaning_cost: Int,
  crude_rate: F64,
  hot_rate: F64,
  hot_stream: Size,
}

// Every unit is on the crude's route once, and on one hot stream's route once.
pub type Plant {
  pub readonly period: Period,
  pub readonly rules: Rules,
  pub readonly furnace: Furnace,
  pub readonly margin_per_tonne: F64,
  pub readonly crude_kg_s: F64,
  pub readonly crude: Stream,
  pub readonly hot_streams: List<Stream>,
  pub readonly units: List<Unit>,
}
  claim @rules.jobs.size == @units.size
  // A name picks out one unit.
  claim every i, a in @units {
    every j, b in @units { i == j or a.name != b.name }
  }
  claim @rules.days == @period.number_of(@period.last) + 1

pub data Invalid { message: Text }

pub fn parse(source: [u8]) -> Plant {
  claim if succeeds { has_rules_of(result, decode(source)) }
  claim if succeeds { has_figures_of(result, decode(source)) }

  written = decode(source)
  names = unit_names(written.units)
  crude = connect(written.crude, "crude", names)
  var hot_streams = List<Stream>()
  for at, hot in written.hot_streams { hot_streams.push(connect(hot, "hot_streams[{at}]", names)) }

  var units = List<Unit>()
  for at, unit in written.units {
    invariant units.size == at

    (_, crude_rate) = only_visit([copy crude], at, unit.name, "the crude's route")
    (hot_stream, hot_rate) = only_visit(hot_streams, at, unit.name, "the hot streams' routes")
    units.push(Unit {
      name: unit.name,
      exchanger: unit.exchanger.value,
      first_deposit: unit.deposit_m2k_w,
      cleaning_cost: unit.cleaning_cost,
      crude_rate,
      hot_rate,
      hot_stream,
    })
  }

  Plant {
    period: written.period,
    rules: cleaning_rules(written),
    furnace: written.furnace,
    margin_per_tonne: written.margin_per_tonne,
    crude_kg_s: written.crude.flow_kg_s,
    crude,
    hot_streams,
    units,
  }
}

// The period, the crews, the notice, each unit's bypass and days, and the dates that are shut down
// or blacked out are the file's.
spec fn has_rules_of(plant: Plant, written: WrittenPlant) -> Bool {
  plant.period == written.period
    and plant.rules.crews == written.crews
    and plant.rules.notice_days == written.notice_days
    and plant.rules.jobs.size == written.units.size
    and every at, unit in written.units {
      plant.rules.jobs[at].days == unit.cleaning_days
        and plant.rules.jobs[at].has_bypass == unit.has_bypass
    }
    and are_days_of(plant.rules.shutdowns, written.shutdowns, written.period)
    and are_days_of(plant.rules.blackouts, written.blackouts, written.period)
}

spec fn are_days_of(spans: [Span], listed: [Period], period: Period) -> Bool {
  spans.size == listed.size and every at, dates in listed {
    spans[at].start == period.number_of(dates.first)
      and spans[at].end == period.number_of(dates.last) + 1
  }
}

// The furnace, the prices and the units are the file's. This says nothing about the streams.
spec fn has_figures_of(plant: Plant, written: WrittenPlant) -> Bool {
  identical(plant.furnace, written.furnace)
    and plant.margin_per_tonne == written.margin_per_tonne
    and plant.crude_kg_s == written.crude.flow_kg_s
    and plant.units.size == written.units.size
    and every at, unit in plant.units { is_unit_of(unit, written.units[at]) }
}

spec fn is_unit_of(unit: Unit, written: WrittenUnit) -> Bool {
  unit.name == written.name
    and identical(unit.exchanger, written.exchanger.value)
    and unit.first_deposit == written.deposit_m2k_w
    and unit.cleaning_cost == written.cleaning_cost
}

fn decode(source: [u8]) -> WrittenPlant {
  json.decode_strict<WrittenPlant>(source, accepts_non_finite: false) catch e {
    fail Invalid { message: "{e}" }
  }
}

fn unit_names(units: [WrittenUnit]) -> List<Text> {
  claim if succeeds {
    every i, a in units {
      every j, b in units { i == j or a.name != b.name }
    }
  }

  if units.is_empty() {
    fail Invalid { message: "units: there must be at least one" }
  }

  var names = List<Text>()
  for at, unit in units {
    invariant names.size == at and every i in 0..at { names[i] == units[i].name }
    invariant every i in 0..at {
      every j in 0..at { i == j or units[i].name != units[j].name }
    }

    if names.has(unit.name) { fail Invalid { message: "units: two are named {unit.name}" } }
    names.push(unit.name)
  }

  names
}

fn connect(written: WrittenStream, path: Str, names: [Text]) -> Stream {
  heat_rate = written.flow_kg_s * written.heat_capacity_kj_kg_k * 1000.0
  Stream(written.inlet_c, heat_rate, written.route, names) catch e {
    problem = match e {
      :unknown_unit(name) => "no unit is named {name}"
      :uneven_shares(total) => "the shares of a split add up to {total.to_fixed(3)}, and not to 1"
    }

    fail Invalid { message: "{path}.route: {problem}" }
  }
}

// Returns which of the streams passes through the unit, and at what heat rate.
fn only_visit(streams: [Stream], unit: Size, name: Str, routes: Str) -> (Size, F64) {
  var found = List<(Size, F64)>()
  for at, each_stream in streams {
    for visit in each_stream.visits() {
      if visit.unit == unit { found.push((at, visit.heat_rate)) }
    }
  }

  [only] = found else fail Invalid {
    message: "{name} must be on {routes} once, but is there {found.size} times",
  }

  only
}

fn cleaning_rules(written: WrittenPlant) -> Rules {
  Rules {
    days: written.period.span_of(written.period).end,
    crews: written.crews,
    jobs: written.units.map(unit => Job { days: unit.cleaning_days, has_bypass: unit.has_bypass }),
    shutdowns: written.shutdowns.map(shutdown => written.period.span_of(shutdown)),
    blackouts: written.blackouts.map(blackout => written.period.span_of(blackout)),
    notice_days: written.notice_days,
  }
}
