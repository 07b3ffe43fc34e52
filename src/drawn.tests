// Draws small plants at random, in the model's terms, to compare the program with the model.
import random { Rng }
import time { Date }
import ./model { Branch, Cleaning, Dates, Fouling, Furnace, Site, Split, Step, Stream, Unit }

pub const days = 14

// The period takes in a leap day.
pub fn date_of(day: Int) -> Date {
  Date { year: 2028, month: 2, day: 22 }.plus_days(day) else panic("the day is near the period")
}

// Up to five units, which foul fast enough for cleaning to pay within the period.
pub fn site(edit rng: Rng) -> Site {
  units = List.filled_by(rng.between(1, 5), at => unit("U{at}", edit rng))
  var names = units.map(each => each.name)
  rng.shuffle(edit names)
  crude = stream(40.0, 120.0, names, edit rng)

  var hot_streams = List<Stream>()
  rng.shuffle(edit names)
  while not names.is_empty() {
    met = names.split_off(rng.below(names.size))
    hot_streams.push(stream(90.0, 360.0, met, edit rng))
  }

  shutdowns = List.filled_by(rng.below(4), _ => few_days(edit rng))
  Site {
    period: Dates { first: date_of(0), last: date_of(days - 1) },
    crews: rng.between(1, 4),
    shutdowns,
    furnace: Furnace {
      outlet_c: within(150.0, 380.0, edit rng),
      capacity_mw: within(5.0, 25.0, edit rng),
      efficiency: within(0.6, 1.0, edit rng),
      fuel_price_per_mwh: within(20.0, 60.0, edit rng),
    },
    margin_per_tonne: within(10.0, 40.0, edit rng),
    crude,
    hot_streams,
    units,
  }
}

// The same, but it may also have blackouts or need notice.
pub fn restricted_site(edit rng: Rng) -> Site {
  var drawn = site(edit rng)
  if rng.chance(0.4) {
    drawn.blackouts = List.filled_by(rng.between(1, 2), _ => few_days(edit rng))
  }

  if rng.chance(0.4) { drawn.notice_days = rng.between(1, 8) }
  drawn
}

// Units without a bypass, which compete for one early shutdown. One or two of them are large, and
// need most of it. It may be listed in two parts that touch.
pub fn contested_site(edit rng: Rng) -> Site {
  var drawn = restricted_site(edit rng)
  while drawn.units.size < 3 { drawn = restricted_site(edit rng) }

  (first, length) = (rng.between(1, 4), rng.between(3, 5))
  cuts = [first, first + rng.below(length), first + length]
  drawn.shutdowns = []
  for at in 0..2 {
    if cuts[at] == cuts[at + 1] { continue }
    drawn.shutdowns.push(Dates { first: date_of(cuts[at]), last: date_of(cuts[at + 1] - 1) })
  }

  drawn.crews = rng.between(1, 2)
  large = [rng.below(drawn.units.size), rng.below(drawn.units.size)]
  for at, edit each in drawn.units {
    each.has_bypass = false
    each.cleaning_days = if large.has(at) { length - rng.below(2) } else { 1 }
    each.area_m2 *= F64(each.cleaning_days) / 4.0
    each.cleaning_cost = each.cleaning_cost * each.cleaning_days / 4
  }

  drawn
}

// A row for a booked file, which may break any rule, or be over before the period.
pub fn booked_row(site: Site, edit rng: Rng) -> Cleaning {
  unit = site.units[rng.below(site.units.size)].name
  day = if rng.chance(0.3) { rng.between(-3, 0) } else { rng.between(1, days) }
  Cleaning { unit, first_day: date_of(day), is_new: false }
}

// Bookings that keep the plant's rules. There's often none.
pub fn booked(site: Site, edit rng: Rng) -> List<Cleaning> {
  var kept = List<Cleaning>()
  for _ in 0..rng.below(10) {
    row = booked_row(site, edit rng)
    if site.allows(kept + [row]) { kept.push(row) }
  }

  kept
}

// A budget that covers the bookings. It's often just what some more cleanings would cost, or 1
// less.
pub fn budget(site: Site, bookings: [Cleaning], edit rng: Rng) -> Int {
  more = List.filled_by(rng.below(8), _ => booked_row(site, edit rng))
  site.spending(bookings) + max(site.spending(more) - rng.below(2), 0)
}

// They may overlap others, or either end of the period.
fn few_days(edit rng: Rng) -> Dates {
  first = rng.between(-4, days)
  Dates { first: date_of(first), last: date_of(first + rng.below(5)) }
}

fn within(low: F64, high: F64, edit rng: Rng) -> F64 { low + (high - low) * rng.float() }

fn unit(take name: Text, edit rng: Rng) -> Unit {
  Unit {
    name,
    layout: if rng.chance(0.5) { "counterflow" } else { "shell_and_tube" },
    area_m2: within(80.0, 400.0, edit rng),
    crude_film_w_m2k: within(700.0, 1800.0, edit rng),
    hot_film_w_m2k: within(700.0, 1800.0, edit rng),
    crude_speed_m_s: within(0.6, 2.5, edit rng),
    fouling: Fouling {
      deposition_m2k_w_day: within(1.0, 20.0, edit rng),
      activation_kj_mol: within(36.0, 44.0, edit rng),
      suppression_m2k_w_day: within(0.0, 5e-5, edit rng),
    },
    deposit_m2k_w: within(0.0, 0.006, edit rng),
    has_bypass: rng.chance(0.6),
    cleaning_days: rng.between(1, 3),
    cleaning_cost: rng.between(0, 3000),
  }
}

fn stream(coldest_c: F64, hottest_c: F64, names: [Text], edit rng: Rng) -> Stream {
  Stream {
    flow_kg_s: within(20.0, 70.0, edit rng),
    heat_capacity_kj_kg_k: within(1.8, 2.8, edit rng),
    inlet_c: within(coldest_c, hottest_c, edit rng),
    route: route(names, 2, edit rng),
  }
}

// Splits nest up to `depth` deep. A branch may be a bare pipe, and the shares are a little off 1.
fn route(names: [Text], depth: Int, edit rng: Rng) -> List<Step> {
  first = names.first() else return []
  if depth == 0 or rng.chance(0.6) {
    return [Step.unit(first)] + route(names[1..], depth, edit rng)
  }

  end = rng.between(1, names.size)
  middle = rng.between(0, end)
  share = within(0.25, 0.75, edit rng)
  split: List<Branch> = [
    Branch { share, route: route(names[..middle], depth - 1, edit rng) },
    Branch { share: 0.997 - share, route: route(names[middle..end], depth - 1, edit rng) },
  ]
  [Step.split(Split { split })] + route(names[end..], depth, edit rng)
}
