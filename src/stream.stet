// A stream's way through the train, which may split into parallel branches that mix again.
import json { Json }
import ./exchanger { Positive }

// How far the shares of a split may be from adding up to 1, so that a third can be written 0.333.
// The billionth is for the rounding in their sum, which mustn't decide a case at the limit.
const share_tolerance = 0.005 + 1e-9

// A route as the plant file gives it: each step is a unit's name, or a split.
pub type WrittenStep = unit(Text) | split(WrittenSplit)
pub data WrittenSplit { split: List<WrittenBranch> }
pub data WrittenBranch { share: Positive, route: List<WrittenStep> }
pub WrittenStep is Json { tag = :untagged }

pub type RouteError = unknown_unit(Text) | uneven_shares(total: F64)

type Step = unit(Size) | split(List<Branch>)
data Branch { share: F64, route: List<Step> }

// The heat rates are those at full throughput.
pub type Stream { pub readonly inlet_c: F64, pub readonly heat_rate: F64, route: List<Step> }

// A stream's visit to a unit, with the heat rate of the branch that the unit is on.
pub data Visit { unit: Size, heat_rate: F64 }

// A unit is known by its position in `names` from here on.
pub fn Stream.new(inlet_c: F64, heat_rate: F64, route: [WrittenStep], names: [Text]) -> Stream {
  Stream { inlet_c, heat_rate, route: resolve(route, names) }
}

fn resolve(route: [WrittenStep], names: [Text]) -> List<Step> {
  var steps = List<Step>()
  for step in route {
    match step {
      :unit(name) => steps.push(:unit(names.find(name) else fail RouteError.unknown_unit(name)))
      :split(written) => {
        total = written.split.sum(branch => F64(branch.share))
        if not total.is_near(1.0, share_tolerance) { fail RouteError.uneven_shares(total) }

        // Dividing by the total keeps a rounded share from making or losing any flow.
        var branches = List<Branch>()
        for branch in written.split {
          branches.push(Branch { share: branch.share / total, route: resolve(branch.route, names) })
        }

        steps.push(:split(branches))
      }
    }
  }

  steps
}

pub fn Stream.visits(self) -> List<Visit> { visits_on(@route, @heat_rate) }

fn visits_on(route: [Step], heat_rate: F64) -> List<Visit> {
  var visits = List<Visit>()
  for step in route {
    match step {
      :unit(unit) => visits.push(Visit { unit, heat_rate })
      :split(branches) => for branch in branches {
        visits.append(visits_on(branch.route, heat_rate * branch.share))
      }
    }
  }

  visits
}

// Follows the stream from end to end, as it gains `gain_w(unit)` at each unit. Records how many
// degrees it has risen on reaching each of its units, and returns its rise at the end.
pub fn Stream.follow(self, throughput: F64, edit rises: [F64], gain_w: fn(Size) -> F64) -> F64 {
  follow_from(0.0, @route, @heat_rate * throughput, edit rises, gain_w)
}

fn follow_from(
  start: F64,
  route: [Step],
  heat_rate: F64,
  edit rises: [F64],
  gain_w: fn(Size) -> F64,
) -> F64 {
  var rise = start
  for step in route {
    match step {
      :unit(unit) => {
        rises[unit] = rise
        rise += gain_w(unit) / heat_rate
      }
      :split(branches) => {
        var mixed = 0.0
        for branch in branches {
          end = follow_from(rise, branch.route, heat_rate * branch.share, edit rises, gain_w)
          mixed += branch.share * end
        }

        rise = mixed
      }
    }
  }

  rise
}
