// These tests run the real main on a simulated machine.
import server/scenarios { CommandResult, run_command, write_file }
import ./samples

fn with_tool(scene: fn()) {
  scenarios.run(main, autostart: false, () => {
    write_file("pair.json", samples.pair)
    write_file("refinery.json", samples.refinery)
    scene()
  })
}

fn failure(exit_code: Int, message: Str) -> CommandResult {
  CommandResult { exit_code, stderr: "descale: {message}\n" }
}

test "balance shows every unit's temperatures" with scenarios {
  expected = """
    Unit  Duty MW  Crude in °C  Crude out °C  Hot in °C  Hot out °C  Wall °C
    A        9.00         50.0         140.0      230.0       140.0    140.0
    B        9.00        140.0         230.0      320.0       230.0    230.0

    Heat given up by hot streams (MW)  18.00
    Heat gained by the crude (MW)      18.00
    Furnace inlet (°C)                 230.0
    Furnace duty (MW)                  12.00
    Furnace capacity (MW)              17.00
    Throughput (%)                     100.0

    """
  with_tool(() => {
    expect run_command("balance pair.json") == CommandResult { stdout: expected }
    expect run_command("balance refinery.json").exit_code == 0
  })
}

test "a plant that's missing, wrong or too extreme gets a message and no report" with scenarios {
  with_tool(() => {
    expect run_command("balance x") == failure(2, `"x": no such file or folder`)

    write_file("x", samples.edited(samples.pair, [(`["B", "A"]`, `["B", "Z"]`)]))
    expect run_command("balance x") == failure(1, "x: hot_streams[0].route: no unit is named Z")

    write_file("x", samples.edited(samples.pair, [("320", "1e308")]))
    expect run_command("balance x")
      == failure(1, "the heat can't be balanced with numbers this extreme")
  })
}
