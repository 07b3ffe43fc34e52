// Plant files that the tests share.
import ./calendar { Calendar }
import ./plant { Plant }
import ./train { Train }

pub const refinery: [u8] = embed "../examples/refinery.json"

// Two units that foul quickly, over 60 days, of which days 30 to 33 are a shutdown. The hot stream
// runs against the crude, so each unit's inlet depends on the other's outlet.
pub const pair: [u8] = embed "../examples/pair.json"

// Returns the file with every `from` replaced by its `to`.
pub fn edited(source: [u8], edits: [(Str, Str)]) -> List<u8> {
  var text = copy source
  for (from, to) in edits {
    if not text.contains(from) { panic("the sample lacks the text to replace") }
    text = text.replace(from, to)
  }

  text
}

// The pair, with a furnace that's never full, and then these edits.
pub fn roomy_pair(edits: [(Str, Str)]) -> List<u8> {
  edited(edited(pair, [(`"capacity_mw": 17`, `"capacity_mw": 35`)]), edits)
}

// The pair, with a billion times the flows, areas and furnace.
pub fn huge_pair() -> List<u8> {
  fields = [`"flow_kg_s": 50`, `"flow_kg_s": 40`, `"area_m2": 200`, `"capacity_mw": 17`]
  var text = copy pair
  for field in fields { text = edited(text, [(field, "{field}e9")]) }
  text
}

pub fn pair_with(edits: [(Str, Str)]) -> Plant { plant.parse(edited(pair, edits)) }

pub fn refinery_with(edits: [(Str, Str)]) -> Plant { plant.parse(edited(refinery, edits)) }

pub fn no_cleanings(train: Train) -> Calendar { Calendar(train.plant.rules) }

// Returns a calendar with just these bookings, each a unit and its first day.
pub fn with_bookings(site: Plant, bookings: [(Size, Int)]) -> Calendar {
  var result = Calendar(site.rules)
  for (unit, start) in bookings {
    if result.book(unit, start) is not none { panic("the test's bookings break a rule") }
  }

  result
}

// Returns a calendar with these new cleanings, each a unit and its first day.
pub fn with_new(site: Plant, cleanings: [(Size, Int)]) -> Calendar {
  var result = Calendar(site.rules)
  for (unit, start) in cleanings {
    if result.add(unit, start) is not none { panic("the test's calendar breaks a rule") }
  }

  result
}
