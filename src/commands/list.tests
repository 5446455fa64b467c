// `breaks list`: first at the program's breaks, then at the customer's, and then with agreed
// prices.
import server/scenarios { CommandResult, run_command }
import ../job_text {
  bracket_json, pin_json, request_json, spacer_json, tooled_spacer_json, with_agreed, with_field,
  with_fields, without_field,
}
import ../main { with_tool }

test "the example's price list" with scenarios {
  expected = """
    Mounting bracket: prices for a margin of at least 25%

    Quantity          Unit price  Round up
    1 to 2                 87.27  from 2, order 3 for 92.19
    3 to 7                 30.73  from 4, order 8 for 104.56
    8 to 19                13.07  from 11, order 20 for 134.20
    20 to 79                6.71  from 54, order 80 for 356.00
    80 to 799               4.45  from 463, order 800 for 2,056.00
    800 to 14,999           2.57  from 8,639, order 15,000 for 22,200.00
    15,000 to 50,000        1.48

    Quantity         Cheapest process
    1 to 188         Laser
    189 to 204       Laser or Turret punch
    205 to 6,093     Turret punch
    6,094 to 6,158   Turret punch or Stamping die
    6,159 to 50,000  Stamping die

    """
  with_tool(() => {
    expect run_command("list bracket.json") == CommandResult { stdout: expected }
    expect run_command("list bracket.json --plain") == CommandResult { stdout: expected }
  })
}

test "a list has up to six rows, unless the job says otherwise" with scenarios {
  input = with_field(without_field(bracket_json, "max_breaks"), "max_quantity", "1000")
  expected = """
    Mounting bracket: prices for a margin of at least 25%

    Quantity      Unit price  Round up
    1 to 2             87.27  from 2, order 3 for 92.19
    3 to 7             30.73  from 4, order 8 for 104.56
    8 to 19            13.07  from 11, order 20 for 134.20
    20 to 79            6.71  from 54, order 80 for 356.00
    80 to 399           4.45  from 273, order 400 for 1,212.00
    400 to 1,000        3.03

    Quantity      Cheapest process
    1 to 188      Laser
    189 to 204    Laser or Turret punch
    205 to 1,000  Turret punch

    """
  with_tool(() => {
    expect run_command("list -", input) == CommandResult { stdout: expected }
  })
}

test "a range with no round quantity in it gets one price" with scenarios {
  input = with_fields(bracket_json, [
    ("min_quantity", "8001"),
    ("max_quantity", "9999"),
    ("min_margin_percent", "22.5"),
  ])

  expected = """
    Mounting bracket: prices for a margin of at least 22.5%

    Quantity        Unit price  Round up
    8,001 to 9,999        1.86

    Quantity        Cheapest process
    8,001 to 9,999  Stamping die

    """
  with_tool(() => {
    expect run_command("list -", input) == CommandResult { stdout: expected }
  })
}

test "separate charges get columns of their own, and breaks that suit them" with scenarios {
  separate = with_field(bracket_json, "separate_charges", "true")
  expected = """
    Mounting bracket: prices for a margin of at least 25%

    Quantity         Unit price   Setup   Tooling  Round up
    1 to 2                55.60   31.67      0.00  from 2, order 3 for 92.21
    3 to 4                20.18   31.67      0.00  from 4, order 5 for 97.12
    5 to 9                13.09   31.67      0.00  from 6, order 10 for 109.47
    10 to 24               7.78   31.67      0.00  from 15, order 25 for 147.42
    25 to 249              4.63   31.67      0.00  from 186, order 250 for 892.51
    250 to 7,999           2.29  133.34    186.67  from 6,557, order 8,000 for 15,333.34
    8,000 to 50,000        0.99  480.00  6,933.34

    Quantity         Cheapest process
    1 to 188         Laser
    189 to 204       Laser or Turret punch
    205 to 6,093     Turret punch
    6,094 to 6,158   Turret punch or Stamping die
    6,159 to 50,000  Stamping die

    """
  with_tool(() => {
    expect run_command("list -", input: separate) == CommandResult { stdout: expected }
    expect run_command("list - --plain", input: separate) == CommandResult { stdout: expected }
  })
}

test "with separate charges, three rows go to the three processes" with scenarios {
  input = with_fields(bracket_json, [
    ("separate_charges", "true"),
    ("min_quantity", "25"),
    ("max_quantity", "20000"),
    ("max_breaks", "3"),
  ])
  expected = """
    Mounting bracket: prices for a margin of at least 25%

    Quantity         Unit price   Setup   Tooling  Round up
    25 to 249              4.63   31.67      0.00  from 186, order 250 for 892.51
    250 to 7,999           2.29  133.34    186.67  from 6,557, order 8,000 for 15,333.34
    8,000 to 20,000        0.99  480.00  6,933.34

    Quantity         Cheapest process
    25 to 188        Laser
    189 to 204       Laser or Turret punch
    205 to 6,093     Turret punch
    6,094 to 6,158   Turret punch or Stamping die
    6,159 to 20,000  Stamping die

    """
  with_tool(() => {
    expect run_command("list - --plain", input) == CommandResult { stdout: expected }
  })
}

test "a list has one row if separate charges leave nothing to take off" with scenarios {
  input = with_field(pin_json, "max_quantity", "1000")
  expected = """
    Pin: prices for a margin of at least 25%

    Quantity    Unit price  Setup  Tooling  Round up
    1 to 1,000        4.00  80.00     0.00

    Quantity    Cheapest process
    1 to 1,000  Mill

    """
  with_tool(() => {
    expect run_command("list -", input) == CommandResult { stdout: expected }
  })
}

test "the list has a row for each of the customer's quantities" with scenarios {
  named = with_fields(bracket_json, [
    ("break_quantities", "[5, 75, 500, 8500, 10000]"),
    ("max_breaks", "3"),
  ])
  expected = """
    Mounting bracket: prices for a margin of at least 25%

    Quantity          Unit price  Round up
    1 to 4                 87.27  from 2, order 5 for 97.15
    5 to 74                19.43  from 18, order 75 for 333.75
    75 to 499               4.45  from 317, order 500 for 1,410.00
    500 to 8,499            2.82  from 5,607, order 8,500 for 15,810.00
    8,500 to 9,999          1.86  from 9,302, order 10,000 for 17,300.00
    10,000 to 50,000        1.73

    Quantity         Cheapest process
    1 to 188         Laser
    189 to 204       Laser or Turret punch
    205 to 6,093     Turret punch
    6,094 to 6,158   Turret punch or Stamping die
    6,159 to 50,000  Stamping die

    """
  with_tool(() => {
    expect run_command("list -", input: named) == CommandResult { stdout: expected }
    expect run_command("list - --plain", input: named) == CommandResult { stdout: expected }
  })
}

test "further tools are paid for through the unit price" with scenarios {
  expected = """
    Spacer: prices for a margin of at least 20%

    Quantity    Unit price  Setup  Tooling  Round up
    1 to 100          1.88  37.50    62.50
    101 to 249        1.88  37.50    62.50  from 233, order 250 for 537.50
    250 to 299        1.75  37.50    62.50  from 287, order 300 for 601.00
    300               1.67  37.50    62.50

    Quantity  Cheapest process
    1 to 300  Mill

    """
  with_tool(() => {
    expect run_command("list -", input: tooled_spacer_json) == CommandResult { stdout: expected }
    expect run_command("list - --plain", input: tooled_spacer_json)
      == CommandResult { stdout: expected }
  })
}

test "agreed prices leave the charges and the other rows' prices as they were" with scenarios {
  input = with_agreed(request_json, [(100, "4.25"), (500, "2.4")])
  expected = """
    Mounting bracket: prices for a margin of at least 25%

    Quantity          Unit price   Setup   Tooling  Round up
    25 to 99                4.63   31.67      0.00  from 92, order 100 for 456.67
    100 to 499              4.25   31.67      0.00  from 351, order 500 for 1,520.01
    500 to 2,499            2.40  133.34    186.67  from 2,251, order 2,500 for 5,720.01
    2,500 to 9,999          2.16  133.34    186.67  from 7,868, order 10,000 for 17,313.34
    10,000 to 50,000        0.99  480.00  6,933.34

    Quantity         Cheapest process
    25 to 188        Laser
    189 to 204       Laser or Turret punch
    205 to 6,093     Turret punch
    6,094 to 6,158   Turret punch or Stamping die
    6,159 to 50,000  Stamping die

    """
  with_tool(() => {
    expect run_command("list -", input) == CommandResult { stdout: expected }
    expect run_command("list - --plain", input) == CommandResult { stdout: expected }
  })
}

test "an agreed price may equal the price of the row before" with scenarios {
  input = with_agreed(spacer_json, [(200, "2")])
  expected = """
    Spacer: prices for a margin of at least 20%

    Quantity    Unit price  Round up
    1 to 49          38.75  from 3, order 50 for 100.00
    50 to 199         2.00
    200 to 300        2.00

    Quantity  Cheapest process
    1 to 300  Mill

    """
  with_tool(() => {
    expect run_command("list - --plain", input) == CommandResult { stdout: expected }
  })
}
