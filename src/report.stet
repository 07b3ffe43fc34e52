// The reports that people read.
import unicode { Align }
import ./furnace { Operation }
import ./plant { Plant }

fn megawatts(watts: F64) -> Text { (watts / 1e6).to_fixed(2) }

// Lays out rows whose first cell is a label, and whose others are figures.
fn figure_table(rows: [List<Text>]) -> Text {
  alignments = List.filled_by(rows[0].size, at => if at == 0 { Align.left } else { Align.right })
  unicode.format_table(rows, alignments)
}

pub fn temperatures(plant: Plant, operation: Operation) -> Text {
  balance = operation.balance
  var rows: List<List<Text>> = [
    ["Unit", "Duty MW", "Crude in °C", "Crude out °C", "Hot in °C", "Hot out °C", "Wall °C"],
  ]

  for at, unit in balance.units {
    labels: List<Text> = [plant.units[at].name, megawatts(unit.duty_w)]
    degrees = [unit.crude_in_c, unit.crude_out_c, unit.hot_in_c, unit.hot_out_c, unit.wall_c]
    rows.push(labels + degrees.map(value => value.to_fixed(1)))
  }

  totals = figure_table([
    ["Heat given up by hot streams (MW)", megawatts(balance.given_w)],
    ["Heat gained by the crude (MW)", megawatts(balance.gained_w)],
    ["Furnace inlet (°C)", balance.crude_out_c.to_fixed(1)],
    ["Furnace duty (MW)", megawatts(operation.furnace_w)],
    ["Furnace capacity (MW)", plant.furnace.capacity_mw.to_fixed(2)],
    ["Throughput (%)", (balance.flow.throughput * 100.0).to_fixed(1)],
  ])

  "{figure_table(rows)}\n{totals}"
}
