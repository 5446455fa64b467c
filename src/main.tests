// These tests run the real main on a simulated machine.
import server/scenarios { CommandResult, run_command }
import ./samples { bracket_json, bracket_with }

fn with_tool(scene: fn()) {
  scenarios.run(main, autostart: false, files: [("bracket.json", bracket_json)], scene)
}

test "the example's price list" with scenarios {
  expected = """
    Mounting bracket: prices for a margin of at least 25%

    Quantity          Unit price  Round up
    1 to 2                 87.27  from 2, order 3 for 92.19
    3 to 7                 30.73  from 4, order 8 for 104.56
    8 to 19                13.07  from 11, order 20 for 134.20
    20 to 79                6.71  from 54, order 80 for 356.00
    80 to 799               4.45  from 463, order 800 for 2,056.00
    800 to 14,999           2.57  from 8,639, order 15,000 for 22,200.00
    15,000 to 50,000        1.48

    Quantity         Cheapest process
    1 to 188         Laser
    189 to 204       Laser or Turret punch
    205 to 6,093     Turret punch
    6,094 to 6,158   Turret punch or Stamping die
    6,159 to 50,000  Stamping die

    """
  with_tool(() => {
    expect run_command("list bracket.json") == CommandResult { stdout: expected }
    expect run_command("list bracket.json --plain") == CommandResult { stdout: expected }
  })
}

test "the list has a row for each of the customer's quantities" with scenarios {
  named = bracket_with(`"break_quantities": [5, 75, 500, 8500, 10000]`).replace(": 7,", ": 3,")
  expected = """
    Mounting bracket: prices for a margin of at least 25%

    Quantity          Unit price  Round up
    1 to 4                 87.27  from 2, order 5 for 97.15
    5 to 74                19.43  from 18, order 75 for 333.75
    75 to 499               4.45  from 317, order 500 for 1,410.00
    500 to 8,499            2.82  from 5,607, order 8,500 for 15,810.00
    8,500 to 9,999          1.86  from 9,302, order 10,000 for 17,300.00
    10,000 to 50,000        1.73

    Quantity         Cheapest process
    1 to 188         Laser
    189 to 204       Laser or Turret punch
    205 to 6,093     Turret punch
    6,094 to 6,158   Turret punch or Stamping die
    6,159 to 50,000  Stamping die

    """
  with_tool(() => {
    expect run_command("list -", input: named) == CommandResult { stdout: expected }
    expect run_command("list - --plain", input: named) == CommandResult { stdout: expected }
  })
}

test "an order shows each process's cost, and the price" with scenarios {
  expected = """
    Mounting bracket: an order of 500

    Process       Starts  Sheets  Tools  Machine  Material   Tooling      Cost
    Laser            511      11      0   967.69    418.00      0.00  1,385.69
    Turret punch     519      13      1   422.94    494.00    140.00  1,056.94  cheapest
    Stamping die     506      10      1   385.30    380.00  5,200.00  5,965.30

    Price: 4.45 each, 2,225.00 in all, for a margin of 52.49%
    Round up: 800 come to 2,056.00, which is 169.00 less

    """
  with_tool(() => {
    expect run_command("order bracket.json 500") == CommandResult { stdout: expected }
    expect run_command("order - 500", input: bracket_json) == CommandResult { stdout: expected }
  })
}

test "an order outside the range gets no price" with scenarios {
  from_ten = bracket_json.replace(`"min_quantity": 1`, `"min_quantity": 10`)
  with_tool(() => {
    for quantity in [9, 50_001] {
      expect run_command("order - {quantity}", input: from_ten) == CommandResult {
        exit_code: 1,
        stderr: "breaks: {quantity} is outside the quoted range, 10 to 50000\n",
      }
    }

    for quantity in [10, 50_000] {
      result = run_command("order - {quantity}", input: from_ten)
      expect result.stdout.contains("Price:") and not result.stdout.contains("Round up")
    }
  })
}

test "costs has a row for each quantity, and shows the jump at a new sheet" with scenarios {
  narrow =
    bracket_json.replace(`"min_quantity": 1`, `"min_quantity": 46`).replace(": 50000", ": 48")
  expected = """
    quantity,process,cost,unit_price,margin_percent
    46,Laser,148.57,5.29,38.94
    47,Laser,150.42,5.29,39.50
    48,Laser,190.27,5.29,25.06

    """
  with_tool(() => {
    expect run_command("costs -", input: narrow) == CommandResult { stdout: expected }
  })
}

test "a job that can't be used exits with 1, and a wrong command line with 2" with scenarios {
  with_tool(() => {
    expect run_command("order x 1")
      == CommandResult { exit_code: 1, stderr: "breaks: \"x\": no such file or folder\n" }
    expect run_command("order - 1", input: "[").exit_code == 1
    expect run_command("order bracket.json 0").exit_code == 2
    expect run_command("").exit_code == 2
  })
}
