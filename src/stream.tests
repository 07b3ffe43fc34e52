import random

fn stream_along(route: Str) -> Stream {
  Stream(20.0, 100.0, json.decode_strict<List<WrittenStep>>(route), ["A", "B", "C", "D"])
}

const forked =
  `["A", {"split": [{"share": 0.25, "route": ["B"]}, {"share": 0.75, "route": ["C"]}]}, "D"]`

test "each branch carries its share of the flow" {
  expect stream_along(forked).visits().map(visit => (visit.unit, visit.heat_rate))
    == [(0, 100.0), (1, 25.0), (2, 75.0), (3, 100.0)]
}

test "branches start at one temperature, and mix by their shares" {
  gains = [100.0, 200.0, 300.0, 400.0]
  var rises = [0.0; 4]
  expect stream_along(forked).follow(1.0, edit rises, unit => gains[unit]) == 10.0
  expect rises == [0.0, 1.0, 1.0, 6.0]
  expect stream_along(forked).follow(0.5, edit rises, unit => gains[unit]) == 20.0
}

test "splits nest, and a branch may be a bare pipe" {
  inner = `{"split": [{"share": 0.5, "route": ["A"]}, {"share": 0.5, "route": []}]}`
  nested = stream_along(
    `[{"split": [{"share": 0.5, "route": [`
      + inner
      + `, "B"]},`
      + `{"share": 0.5, "route": ["C"]}]}]`
  )
  var rises = [0.0; 4]
  expect nested.follow(1.0, edit rises, _ => 100.0) == 3.0
  expect rises == [0.0, 2.0, 0.0, 0.0]
}

test "rounded shares lose no heat" {
  thirds = stream_along(
    `[{"split": [{"share": 0.333, "route": ["A"]},` + `{"share": 0.666, "route": ["B"]}]}, "C"]`
  )
  var rises = [0.0; 4]
  expect thirds.follow(1.0, edit rises, _ => 100.0).is_near(3.0, 1e-12)
  expect thirds.visits()[0].heat_rate.is_near(100.0 / 3.0, 1e-12)
}

test "shares may be within 0.005 of 1, and no further" {
  (share, is_taken) = each((0.9949, false), (0.9951, true), (1.0049, true), (1.0051, false))
  route = `[{"split": [{"share": ` + "{share}" + `, "route": ["A"]}]}]`
  if is_taken {
    expect stream_along(route).visits()[0].heat_rate == 100.0
  } else {
    expect stream_along(route) fails RouteError.uneven_shares(_)
  }
}

test "a route with an unknown unit or missing flow is refused" {
  expect stream_along(`["A", "Z"]`) fails RouteError.unknown_unit("Z")
  expect stream_along(
    `[{"split": [{"share": 0.5, "route": ["A"]}]}]`
  ) fails RouteError.uneven_shares(_)
  expect stream_along(`[{"split": []}]`) fails RouteError.uneven_shares(_)
}

test "shares that add up to just 0.995 are taken" {
  route = `[{"split": [{"share": 0.5, "route": ["A"]}, {"share": 0.495, "route": ["B"]}]}]`
  expect stream_along(route).visits().size == 2
}

test "whether shares are taken depends on their sum as written, however it's divided" (seed: Int) {
  var rng = random.new(seed)
  sum = each(994, 995, 1000, 1005, 1006)
  var thousandths = List.filled_by(rng.between(1, 5), _ => rng.between(1, 190))
  thousandths.push(sum - thousandths.sum())
  branches = thousandths.map(part => "\{\"share\": {part}e-3, \"route\": []\}")
  route = `[{"split": [` + branches.join(", ") + "]}]"
  if 995 <= sum <= 1005 {
    expect stream_along(route).visits().is_empty()
  } else {
    expect stream_along(route) fails RouteError.uneven_shares(_)
  }
}
