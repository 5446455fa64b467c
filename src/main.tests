// These tests run the real main on a simulated machine.
import server/scenarios { CommandResult, run_command }
import ./job_text {
  bracket_json, request_json, with_agreed, with_field, with_fields, without_field,
}

const spacer_json = """
  \{"part": "Spacer", "max_quantity": 300, "min_margin_percent": 20,
   "break_quantities": [101, 250, 300], "separate_charges": true,
   "processes": [
     \{"name": "Mill", "hourly_rate": 60, "setup_minutes": 30, "cycle_seconds": 30,
      "scrap_percent": 0, "sheet": \{"cost": 0.5, "parts": 1}, "tool": \{"cost": 50, "life": 100}}]}
  """

const shim_json = """
  \{"part": "Shim", "max_quantity": 6, "min_margin_percent": 30,
   "break_quantities": [1, 4], "separate_charges": true,
   "processes": [
     \{"name": "Saw", "hourly_rate": 50, "setup_minutes": 5, "cycle_seconds": 360,
      "scrap_percent": 0, "sheet": \{"cost": 3, "parts": 2}},
     \{"name": "Punch", "hourly_rate": 60, "setup_minutes": 10, "cycle_seconds": 30,
      "scrap_percent": 0, "sheet": \{"cost": 3, "parts": 2}, "tool": \{"cost": 10, "life": 1000}}]}
  """

// Without agreed prices, its rows are at 38.75, 2.00 and 1.44.
const plain_spacer_json = """
  \{"part": "Spacer", "max_quantity": 300, "min_margin_percent": 20, "break_quantities": [50, 200],
   "processes": [
     \{"name": "Mill", "hourly_rate": 60, "setup_minutes": 30, "cycle_seconds": 30,
      "scrap_percent": 0, "sheet": \{"cost": 0.5, "parts": 1}}]}
  """

// The lathe is cheapest from 1,081.
const pin_json = """
  \{"part": "Pin", "max_quantity": 5000, "min_margin_percent": 25, "separate_charges": true,
   "processes": [
     \{"name": "Mill", "hourly_rate": 60, "setup_minutes": 60, "cycle_seconds": 60,
      "scrap_percent": 0, "sheet": \{"cost": 2, "parts": 1}},
     \{"name": "Lathe", "hourly_rate": 60, "setup_minutes": 600, "cycle_seconds": 30,
      "scrap_percent": 0, "sheet": \{"cost": 2, "parts": 1}}]}
  """

fn with_tool(scene: fn()) {
  scenarios.run(main, autostart: false, files: [("bracket.json", bracket_json)], scene)
}

test "the example's price list" with scenarios {
  expected = """
    Mounting bracket: prices for a margin of at least 25%

    Quantity          Unit price  Round up
    1 to 2                 87.27  from 2, order 3 for 92.19
    3 to 7                 30.73  from 4, order 8 for 104.56
    8 to 19                13.07  from 11, order 20 for 134.20
    20 to 79                6.71  from 54, order 80 for 356.00
    80 to 799               4.45  from 463, order 800 for 2,056.00
    800 to 14,999           2.57  from 8,639, order 15,000 for 22,200.00
    15,000 to 50,000        1.48

    Quantity         Cheapest process
    1 to 188         Laser
    189 to 204       Laser or Turret punch
    205 to 6,093     Turret punch
    6,094 to 6,158   Turret punch or Stamping die
    6,159 to 50,000  Stamping die

    """
  with_tool(() => {
    expect run_command("list bracket.json") == CommandResult { stdout: expected }
    expect run_command("list bracket.json --plain") == CommandResult { stdout: expected }
  })
}

test "the list has a row for each of the customer's quantities" with scenarios {
  named = with_fields(bracket_json, [
    ("break_quantities", "[5, 75, 500, 8500, 10000]"),
    ("max_breaks", "3"),
  ])
  expected = """
    Mounting bracket: prices for a margin of at least 25%

    Quantity          Unit price  Round up
    1 to 4                 87.27  from 2, order 5 for 97.15
    5 to 74                19.43  from 18, order 75 for 333.75
    75 to 499               4.45  from 317, order 500 for 1,410.00
    500 to 8,499            2.82  from 5,607, order 8,500 for 15,810.00
    8,500 to 9,999          1.86  from 9,302, order 10,000 for 17,300.00
    10,000 to 50,000        1.73

    Quantity         Cheapest process
    1 to 188         Laser
    189 to 204       Laser or Turret punch
    205 to 6,093     Turret punch
    6,094 to 6,158   Turret punch or Stamping die
    6,159 to 50,000  Stamping die

    """
  with_tool(() => {
    expect run_command("list -", input: named) == CommandResult { stdout: expected }
    expect run_command("list - --plain", input: named) == CommandResult { stdout: expected }
  })
}

test "separate charges get columns of their own, and breaks that suit them" with scenarios {
  separate = with_field(bracket_json, "separate_charges", "true")
  expected = """
    Mounting bracket: prices for a margin of at least 25%

    Quantity         Unit price   Setup   Tooling  Round up
    1 to 2                55.60   31.67      0.00  from 2, order 3 for 92.21
    3 to 4                20.18   31.67      0.00  from 4, order 5 for 97.12
    5 to 9                13.09   31.67      0.00  from 6, order 10 for 109.47
    10 to 24               7.78   31.67      0.00  from 15, order 25 for 147.42
    25 to 249              4.63   31.67      0.00  from 186, order 250 for 892.51
    250 to 7,999           2.29  133.34    186.67  from 6,557, order 8,000 for 15,333.34
    8,000 to 50,000        0.99  480.00  6,933.34

    Quantity         Cheapest process
    1 to 188         Laser
    189 to 204       Laser or Turret punch
    205 to 6,093     Turret punch
    6,094 to 6,158   Turret punch or Stamping die
    6,159 to 50,000  Stamping die

    """
  with_tool(() => {
    expect run_command("list -", input: separate) == CommandResult { stdout: expected }
    expect run_command("list - --plain", input: separate) == CommandResult { stdout: expected }
  })
}

test "with separate charges, three rows go to the three processes" with scenarios {
  input = with_fields(bracket_json, [
    ("separate_charges", "true"),
    ("min_quantity", "25"),
    ("max_quantity", "20000"),
    ("max_breaks", "3"),
  ])
  expected = """
    Mounting bracket: prices for a margin of at least 25%

    Quantity         Unit price   Setup   Tooling  Round up
    25 to 249              4.63   31.67      0.00  from 186, order 250 for 892.51
    250 to 7,999           2.29  133.34    186.67  from 6,557, order 8,000 for 15,333.34
    8,000 to 20,000        0.99  480.00  6,933.34

    Quantity         Cheapest process
    25 to 188        Laser
    189 to 204       Laser or Turret punch
    205 to 6,093     Turret punch
    6,094 to 6,158   Turret punch or Stamping die
    6,159 to 20,000  Stamping die

    """
  with_tool(() => {
    expect run_command("list - --plain", input) == CommandResult { stdout: expected }
  })
}

test "with separate charges, no row is repeated, and the faster process gets one" with scenarios {
  quotation = """
    Pin: quotation

    Quantity  Unit price   Setup  Tooling     Total  Holds up to  Round up
           1        4.00   80.00     0.00     84.00        1,199  from 1,183, order 1,200 for 4,808.00
       1,200        3.34  800.00     0.00  4,808.00        5,000

    """
  order = """
    Pin: an order of 5,000

    Process  Starts  Sheets  Tools   Machine   Material  Tooling       Cost
    Mill      5,000   5,000      0  5,060.00  10,000.00     0.00  15,060.00
    Lathe     5,000   5,000      0  3,100.00  10,000.00     0.00  13,100.00  cheapest

    Price: 3.34 each, plus 800.00 setup and 0.00 tooling, 17,500.00 in all, for a margin of 25.14%

    """
  with_tool(() => {
    expect run_command("quote -", input: pin_json) == CommandResult { stdout: quotation }
    expect run_command("order - 5000", input: pin_json) == CommandResult { stdout: order }
  })
}

test "a list has one row if separate charges leave nothing to take off" with scenarios {
  input = with_field(pin_json, "max_quantity", "1000")
  expected = """
    Pin: prices for a margin of at least 25%

    Quantity    Unit price  Setup  Tooling  Round up
    1 to 1,000        4.00  80.00     0.00

    Quantity    Cheapest process
    1 to 1,000  Mill

    """
  with_tool(() => {
    expect run_command("list -", input) == CommandResult { stdout: expected }
  })
}

test "further tools are paid for through the unit price" with scenarios {
  expected = """
    Spacer: prices for a margin of at least 20%

    Quantity    Unit price  Setup  Tooling  Round up
    1 to 100          1.88  37.50    62.50
    101 to 249        1.88  37.50    62.50  from 233, order 250 for 537.50
    250 to 299        1.75  37.50    62.50  from 287, order 300 for 601.00
    300               1.67  37.50    62.50

    Quantity  Cheapest process
    1 to 300  Mill

    """
  with_tool(() => {
    expect run_command("list -", input: spacer_json) == CommandResult { stdout: expected }
    expect run_command("list - --plain", input: spacer_json) == CommandResult { stdout: expected }
  })
}

test "an order pays its row's charges, whichever process makes it" with scenarios {
  expected = """
    Mounting bracket: an order of 450

    Process       Starts  Sheets  Tools  Machine  Material   Tooling      Cost
    Laser            460      10      0   873.48    380.00      0.00  1,253.48
    Turret punch     467      12      1   390.58    456.00    140.00    986.58  cheapest
    Stamping die     455       9      1   382.75    342.00  5,200.00  5,924.75

    Price: 4.06 each, plus 31.67 setup and 0.00 tooling, 1,858.67 in all, for a margin of 46.92%
    Round up: 500 come to 1,425.01, which is 433.66 less

    """
  with_tool(() => {
    expect run_command("order - 450", input: request_json) == CommandResult { stdout: expected }
  })
}

test "costs shows the charges, and the margin on the total" with scenarios {
  expected = """
    quantity,process,cost,unit_price,setup_charge,tooling_charge,margin_percent
    1,Saw,12.17,11.43,5.96,0.00,30.01
    2,Saw,17.17,11.43,5.96,0.00,40.42
    3,Saw,25.17,11.43,5.96,0.00,37.46
    4,Punch,28.00,3.29,14.29,14.29,32.91
    5,Punch,31.50,3.29,14.29,14.29,30.04
    6,Punch,32.00,3.29,14.29,14.29,33.77

    """
  with_tool(() => {
    expect run_command("costs -", input: shim_json) == CommandResult { stdout: expected }
  })
}

test "a quotation has a line for each row of the list" with scenarios {
  expected = """
    Mounting bracket: quotation

    Quantity  Unit price      Total  Holds up to  Round up
           1       87.27      87.27            2  from 2, order 3 for 92.19
           3       30.73      92.19            7  from 4, order 8 for 104.56
           8       13.07     104.56           19  from 11, order 20 for 134.20
          20        6.71     134.20           79  from 54, order 80 for 356.00
          80        4.45     356.00          799  from 463, order 800 for 2,056.00
         800        2.57   2,056.00       14,999  from 8,639, order 15,000 for 22,200.00
      15,000        1.48  22,200.00       50,000

    """
  with_tool(() => {
    expect run_command("quote bracket.json") == CommandResult { stdout: expected }
  })
}

test "a quotation shows separate charges, even at 0.00" with scenarios {
  expected = """
    Mounting bracket: quotation

    Quantity  Unit price   Setup   Tooling      Total  Holds up to  Round up
          25        4.63   31.67      0.00     147.42           99  from 88, order 100 for 437.67
         100        4.06   31.67      0.00     437.67          499  from 344, order 500 for 1,425.01
         500        2.21  133.34    186.67   1,425.01        2,499  from 2,444, order 2,500 for 5,720.01
       2,500        2.16  133.34    186.67   5,720.01        9,999  from 7,868, order 10,000 for 17,313.34
      10,000        0.99  480.00  6,933.34  17,313.34       50,000

    """
  with_tool(() => {
    expect run_command("quote -", input: request_json) == CommandResult { stdout: expected }
  })
}

test "a quotation is the same for other costs, margin and process at the same prices"
    with scenarios {
  // Everything costs half as much, and sells for twice the markup.
  other = with_fields(spacer_json, [
    ("min_margin_percent", "60"),
    ("processes[0].name", `"Lathe"`),
    ("processes[0].hourly_rate", "30"),
    ("processes[0].sheet.cost", "0.25"),
    ("processes[0].tool.cost", "25"),
  ])
  with_tool(() => {
    sent = run_command("quote -", input: spacer_json)
    expect sent.exit_code == 0 and run_command("quote -", input: other) == sent
  })
}

test "every command refuses a break outside the range" with scenarios {
  beyond =
    with_field(without_field(spacer_json, "separate_charges"), "break_quantities", "[100, 301]")
  with_tool(() => {
    for command in ["quote -", "list -", "order - 1", "costs -"] {
      expect run_command(command, input: beyond) == CommandResult {
        exit_code: 1,
        stderr: "breaks: break_quantities must all be from min_quantity to max_quantity\n",
      }
    }
  })
}

test "a quotation holds an agreed price, and its total and advice follow" with scenarios {
  together = without_field(request_json, "separate_charges")
  input = with_agreed(together, [(500, "2.95")])
  expected = """
    Mounting bracket: quotation

    Quantity  Unit price      Total  Holds up to  Round up
          25        5.86     146.50           99  from 75, order 100 for 438.00
         100        4.38     438.00          499  from 337, order 500 for 1,475.00
         500        2.95   1,475.00        2,499  from 1,916, order 2,500 for 5,650.00
       2,500        2.26   5,650.00        9,999  from 7,655, order 10,000 for 17,300.00
      10,000        1.73  17,300.00       50,000

    """
  with_tool(() => {
    expect run_command("quote -", input) == CommandResult { stdout: expected }
  })
}

test "agreed prices leave the charges and the other rows' prices as they were" with scenarios {
  input = with_agreed(request_json, [(100, "4.25"), (500, "2.4")])
  expected = """
    Mounting bracket: prices for a margin of at least 25%

    Quantity          Unit price   Setup   Tooling  Round up
    25 to 99                4.63   31.67      0.00  from 92, order 100 for 456.67
    100 to 499              4.25   31.67      0.00  from 351, order 500 for 1,520.01
    500 to 2,499            2.40  133.34    186.67  from 2,251, order 2,500 for 5,720.01
    2,500 to 9,999          2.16  133.34    186.67  from 7,868, order 10,000 for 17,313.34
    10,000 to 50,000        0.99  480.00  6,933.34

    Quantity         Cheapest process
    25 to 188        Laser
    189 to 204       Laser or Turret punch
    205 to 6,093     Turret punch
    6,094 to 6,158   Turret punch or Stamping die
    6,159 to 50,000  Stamping die

    """
  with_tool(() => {
    expect run_command("list -", input) == CommandResult { stdout: expected }
    expect run_command("list - --plain", input) == CommandResult { stdout: expected }
  })
}

test "an order anywhere in a row pays its agreed price" with scenarios {
  input = with_agreed(request_json, [(100, "4.25"), (500, "2.4")])
  expected = """
    Mounting bracket: an order of 2,300

    Process       Starts  Sheets  Tools   Machine  Material   Tooling      Cost
    Laser          2,347      49      0  4,359.19  1,862.00      0.00  6,221.19
    Turret punch   2,384      57      1  1,583.38  2,166.00    140.00  3,889.38  cheapest
    Stamping die   2,324      42      1    476.20  1,596.00  5,200.00  7,272.20

    Price: 2.40 each, plus 133.34 setup and 186.67 tooling, 5,840.01 in all, for a margin of 33.40%
    Round up: 2,500 come to 5,720.01, which is 120.00 less

    """
  with_tool(() => {
    expect run_command("order - 2300", input) == CommandResult { stdout: expected }
  })
}

test "costs shows the margin at a price that's agreed for the first row" with scenarios {
  input = """
    \{"part": "Shim", "min_quantity": 2, "max_quantity": 6, "min_margin_percent": 20,
     "break_quantities": [5], "agreed_prices": [\{"quantity": 2, "unit_price": 8}],
     "processes": [
       \{"name": "Saw", "hourly_rate": 60, "setup_minutes": 6, "cycle_seconds": 60,
        "scrap_percent": 0, "sheet": \{"cost": 3, "parts": 2}}]}
    """
  expected = """
    quantity,process,cost,unit_price,margin_percent
    2,Saw,11.00,8.00,31.25
    3,Saw,15.00,8.00,37.50
    4,Saw,16.00,8.00,50.00
    5,Saw,20.00,5.00,20.00
    6,Saw,21.00,5.00,30.00

    """
  with_tool(() => {
    expect run_command("costs -", input) == CommandResult { stdout: expected }
  })
}

test "an agreed price may equal the price of the row before" with scenarios {
  input = with_agreed(plain_spacer_json, [(200, "2")])
  expected = """
    Spacer: prices for a margin of at least 20%

    Quantity    Unit price  Round up
    1 to 49          38.75  from 3, order 50 for 100.00
    50 to 199         2.00
    200 to 300        2.00

    Quantity  Cheapest process
    1 to 300  Mill

    """
  with_tool(() => {
    expect run_command("list - --plain", input) == CommandResult { stdout: expected }
  })
}

// There's an order in each row, and one outside the range.
fn expect_refused(input: Str, message: Str) {
  for command in [
    "list -", "list - --plain", "quote -", "order - 50", "order - 1", "order - 300", "order - 301",
    "costs -",
  ] {
    expect run_command(command, input)
      == CommandResult { exit_code: 1, stderr: "breaks: {message}\n" }
  }
}

test "every command refuses agreed prices that aren't at the customer's breaks, in order"
    with scenarios {
  unnamed = without_field(plain_spacer_json, "break_quantities")
  with_tool(() => {
    expect_refused(
      with_agreed(plain_spacer_json, [(60, "2.5")]),
      "each quantity in agreed_prices must be min_quantity or one of break_quantities",
    )
    expect_refused(
      with_agreed(unnamed, [(1, "40")]),
      "agreed_prices needs break_quantities, so add those or remove agreed_prices",
    )
    expect_refused(
      with_agreed(plain_spacer_json, [(50, "2.5"), (50, "2.6")]),
      `"agreed_prices": must have strictly rising quantities`,
    )
  })
}

test "every command says what to do about a decimal comma, or a list that's null" with scenarios {
  with_tool(() => {
    expect_refused(
      with_agreed(request_json, [(500, `"2,40"`)]),
      `"agreed_prices[0].unit_price": must use a decimal point and no commas`,
    )
    expect_refused(
      with_field(request_json, "agreed_prices", "null"),
      `"agreed_prices": is null, so fill it in or remove it`,
    )
    expect_refused(
      with_field(bracket_json, "break_quantities", "null"),
      `"break_quantities": is null, so fill it in or remove it`,
    )
  })
}

test "every command refuses an agreed price that misses the margin" with scenarios {
  with_tool(() => {
    expect_refused(
      with_agreed(plain_spacer_json, [(50, "1.99")]),
      "agreed_prices: the price at 50 is too low to keep the minimum margin, with no rise at a "
        + "later break. Raise it to at least 2.00, or remove it",
    )
  })
}

test "a refusal names the later row that holds a price up" with scenarios {
  clip = """
    \{"part": "Clip", "min_quantity": 100, "max_quantity": 10001, "min_margin_percent": 25,
     "separate_charges": true, "break_quantities": [1000, 5000, 10001],
     "processes": [
       \{"name": "Die", "hourly_rate": 60, "setup_minutes": 60, "cycle_seconds": 1,
        "scrap_percent": 0, "sheet": \{"cost": 10, "parts": 100},
        "tool": \{"cost": 5000, "life": 10000}}]}
    """
  with_tool(() => {
    expect_refused(
      with_agreed(clip, [(1000, "0.17")]),
      "agreed_prices: the price at 1000 is too low to keep the minimum margin, with no rise at a "
        + "later break. Raise it to at least 0.83, or remove it. The row at 10001 needs that price",
    )
  })
}

test "a refusal doesn't ask for a price over 10 million" with scenarios {
  hull = """
    \{"part": "Hull", "max_quantity": 5, "min_margin_percent": 25, "break_quantities": [2],
     "processes": [
       \{"name": "Yard", "hourly_rate": 0, "setup_minutes": 0, "cycle_seconds": 0,
        "scrap_percent": 0, "sheet": \{"cost": 9000000, "parts": 1}}]}
    """
  too_low = "is too low to keep the minimum margin, with no rise at a later break."
  hopeless = "The least price is over 10 million, so no agreed price is high enough: remove it"
  with_tool(() => {
    expect_refused(
      with_agreed(hull, [(1, "10000000")]),
      "agreed_prices: the price at 1 {too_low} {hopeless}. The row at 2 needs that price",
    )

    // These need just over 10 million, and exactly that.
    expect_refused(
      with_agreed(with_field(hull, "processes[0].sheet.cost", "7500000.01"), [(2, "5")]),
      "agreed_prices: the price at 2 {too_low} {hopeless}",
    )
    expect_refused(
      with_agreed(with_field(hull, "processes[0].sheet.cost", "7500000"), [(2, "5")]),
      "agreed_prices: the price at 2 {too_low} Raise it to at least 10000000.00, or remove it",
    )
  })
}

test "every command refuses an agreed price that's above the row before" with scenarios {
  with_tool(() => {
    expect_refused(
      with_agreed(plain_spacer_json, [(200, "2.01")]),
      "agreed_prices: the price at 200 is above the one at 50, and a unit price never rises. "
        + "Lower it to at most 2.00, or agree a higher price at 50",
    )
  })
}

test "quote fails as list does" with scenarios {
  with_tool(() => {
    expect run_command("quote x") == run_command("list x")
    expect run_command("quote -", input: "[") == run_command("list -", input: "[")
    expect run_command("quote").exit_code == 2
  })
}

test "an order shows each process's cost, and the price" with scenarios {
  expected = """
    Mounting bracket: an order of 500

    Process       Starts  Sheets  Tools  Machine  Material   Tooling      Cost
    Laser            511      11      0   967.69    418.00      0.00  1,385.69
    Turret punch     519      13      1   422.94    494.00    140.00  1,056.94  cheapest
    Stamping die     506      10      1   385.30    380.00  5,200.00  5,965.30

    Price: 4.45 each, 2,225.00 in all, for a margin of 52.49%
    Round up: 800 come to 2,056.00, which is 169.00 less

    """
  with_tool(() => {
    expect run_command("order bracket.json 500") == CommandResult { stdout: expected }
    expect run_command("order - 500", input: bracket_json) == CommandResult { stdout: expected }
  })
}

test "an order outside the range gets no price" with scenarios {
  from_ten = with_field(bracket_json, "min_quantity", "10")
  with_tool(() => {
    for quantity in [9, 50_001] {
      expect run_command("order - {quantity}", input: from_ten) == CommandResult {
        exit_code: 1,
        stderr: "breaks: {quantity} is outside the quoted range, 10 to 50000\n",
      }
    }

    for quantity in [10, 50_000] {
      result = run_command("order - {quantity}", input: from_ten)
      expect result.stdout.contains("Price:") and not result.stdout.contains("Round up")
    }
  })
}

test "costs has a row for each quantity, and shows the jump at a new sheet" with scenarios {
  narrow = with_fields(bracket_json, [("min_quantity", "46"), ("max_quantity", "48")])
  expected = """
    quantity,process,cost,unit_price,margin_percent
    46,Laser,148.57,5.29,38.94
    47,Laser,150.42,5.29,39.50
    48,Laser,190.27,5.29,25.06

    """
  with_tool(() => {
    expect run_command("costs -", input: narrow) == CommandResult { stdout: expected }
  })
}

test "a job that can't be used exits with 1, and a wrong command line with 2" with scenarios {
  with_tool(() => {
    expect run_command("order x 1")
      == CommandResult { exit_code: 1, stderr: "breaks: \"x\": no such file or folder\n" }
    expect run_command("order - 1", input: "[").exit_code == 1
    expect run_command("order bracket.json 0").exit_code == 2
    expect run_command("").exit_code == 2
  })
}
