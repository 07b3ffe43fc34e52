// `balance` shows the temperatures with today's deposits.
import json
import random
import server/scenarios { CommandResult, run_command, write_file }
import ../drawn
import ../main { with_tool }
import ../model { Site }
import ../samples
import ./against_model { figures }

test "balance shows every unit's temperatures" with scenarios {
  expected = """
    Unit  Duty MW  Crude in °C  Crude out °C  Hot in °C  Hot out °C  Wall °C
    A        9.00         50.0         140.0      230.0       140.0    140.0
    B        9.00        140.0         230.0      320.0       230.0    230.0

    Heat given up by hot streams (MW)  18.00
    Heat gained by the crude (MW)      18.00
    Furnace inlet (°C)                 230.0
    Furnace duty (MW)                  12.00
    Furnace capacity (MW)              17.00
    Throughput (%)                     100.0

    """
  with_tool(() => {
    expect run_command("balance pair.json") == CommandResult { stdout: expected }
    expect run_command("balance refinery.json").exit_code == 0
  })
}

test "balance uses today's deposits" with scenarios {
  // A's deposit halves its transfer units. The two then close 1.5 / 2.5 of the 270 degree gap.
  fouled = samples.edited(samples.pair, [(`"name": "A",`, `"name": "A", "deposit_m2k_w": 0.002,`)])
  with_tool(() => {
    write_file("fouled.json", fouled)
    expect run_command("balance fouled.json").stdout.lines()[1..3] == [
      "A        5.40         50.0         104.0      212.0       158.0    104.0",
      "B       10.80        104.0         212.0      320.0       212.0    212.0",
    ]
  })
}

test "balance shows a split, a shell-and-tube unit and a full furnace" with scenarios {
  expected = """
    Unit  Duty MW  Crude in °C  Crude out °C  Hot in °C  Hot out °C  Wall °C
    A        4.76         50.0         104.0      227.5       173.4    103.4
    B        8.15        104.0         258.2      320.0       227.5    226.2
    C        2.52        104.0         175.5      260.0       180.6    163.0

    Heat given up by hot streams (MW)  15.43
    Heat gained by the crude (MW)      15.43
    Furnace inlet (°C)                 225.1
    Furnace duty (MW)                  11.00
    Furnace capacity (MW)              11.00
    Throughput (%)                      88.1

    """
  var site = json.decode<Site>(samples.edited(samples.pair, [
    (`"capacity_mw": 17`, `"capacity_mw": 11`),
    (`"name": "A",`, `"name": "A", "deposit_m2k_w": 0.003,`),
    (
      `["A", "B"]`,
      `["A", {"split": [{"share": 0.6, "route": ["B"]}, {"share": 0.4, "route": ["C"]}]}]`,
    ),
    (
      `["B", "A"]}`,
      `["B", "A"]}, {"flow_kg_s": 15, "heat_capacity_kj_kg_k": 2.4, "inlet_c": 260, "route": ["C"]}`,
    ),
  ]))

  site.units.push(model.Unit {
    ..site.units[1],
    name: "C",
    layout: "shell_and_tube",
    area_m2: 120.0,
    deposit_m2k_w: 0.001,
  })

  with_tool(() => {
    write_file("plant.json", json.encode_deep(site))
    expect run_command("balance plant.json") == CommandResult { stdout: expected }
  })
}

test "balance shows the model's temperatures, even with the furnace full" (seed: Int)
    with scenarios {
  var rng = random.new(seed)
  site = drawn.restricted_site(edit rng)
  heat = site.operate(site.units.map(unit => unit.deposit_m2k_w), site.units.map(_ => false))
  with_tool(() => {
    write_file("site.json", json.encode_deep(site))
    output = run_command("balance site.json").stdout
    for at, unit in site.units {
      (crude, hot) = (heat.crude[at], heat.hot[at])
      shown = figures(output, unit.name)
      expect shown[0].is_near(crude.rate * (crude.out_c - crude.in_c) / 1e6, 0.0051)
      degrees = [crude.in_c, crude.out_c, hot.in_c, hot.out_c, unit.wall_c(crude, heat.throughput)]
      for column, expected in degrees { expect shown[1 + column].is_near(expected, 0.051) }
    }

    for (label, expected, tolerance) in [
      ("Heat given up by hot streams (MW)", heat.given_w / 1e6, 0.0051),
      ("Heat gained by the crude (MW)", heat.gained_w / 1e6, 0.0051),
      ("Furnace inlet (°C)", heat.outlet_c, 0.051),
      ("Furnace duty (MW)", heat.furnace_w / 1e6, 0.0051),
      ("Furnace capacity (MW)", site.furnace.capacity_mw, 0.0051),
      ("Throughput (%)", heat.throughput * 100.0, 0.051),
    ] {
      expect figures(output, label)[0].is_near(expected, tolerance)
    }
  })
}
