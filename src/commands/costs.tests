// `breaks costs`: the CSV. ../costs_csv.tests compares it with a plain version on many more jobs.
import server/scenarios { CommandResult, run_command }
import ../job_text { bracket_json, with_fields }
import ../main { with_tool }

test "costs has a line for each quantity, and shows the jump at a new sheet" with scenarios {
  narrow = with_fields(bracket_json, [("min_quantity", "46"), ("max_quantity", "48")])
  expected = """
    quantity,process,cost,unit_price,margin_percent
    46,Laser,148.57,5.29,38.94
    47,Laser,150.42,5.29,39.50
    48,Laser,190.27,5.29,25.06

    """
  with_tool(() => {
    expect run_command("costs -", input: narrow) == CommandResult { stdout: expected }
  })
}

test "costs names the first of two processes that tie, in quotes if it has a comma" with scenarios {
  input = """
    \{"part": "Shim", "max_quantity": 5, "min_margin_percent": 20, "max_breaks": 2,
     "processes": [
       \{"name": "Saw, large", "hourly_rate": 60, "setup_minutes": 6, "cycle_seconds": 60,
        "scrap_percent": 20, "sheet": \{"cost": 3, "parts": 2}, "tool": \{"cost": 2, "life": 4}},
       \{"name": "Twin", "hourly_rate": 60, "setup_minutes": 6, "cycle_seconds": 60,
        "scrap_percent": 20, "sheet": \{"cost": 3, "parts": 2}, "tool": \{"cost": 2, "life": 4}}]}
    """
  expected = """
    quantity,process,cost,unit_price,margin_percent
    1,"Saw, large",13.00,16.25,20.00
    2,"Saw, large",17.00,16.25,47.69
    3,"Saw, large",18.00,7.50,20.00
    4,"Saw, large",24.00,7.50,20.00
    5,"Saw, large",29.00,7.50,22.66

    """
  with_tool(() => {
    expect run_command("costs -", input) == CommandResult { stdout: expected }
  })
}

const shim_json = """
  \{"part": "Shim", "max_quantity": 6, "min_margin_percent": 30,
   "break_quantities": [1, 4], "separate_charges": true,
   "processes": [
     \{"name": "Saw", "hourly_rate": 50, "setup_minutes": 5, "cycle_seconds": 360,
      "scrap_percent": 0, "sheet": \{"cost": 3, "parts": 2}},
     \{"name": "Punch", "hourly_rate": 60, "setup_minutes": 10, "cycle_seconds": 30,
      "scrap_percent": 0, "sheet": \{"cost": 3, "parts": 2}, "tool": \{"cost": 10, "life": 1000}}]}
  """

test "costs shows the charges, and the margin on the total" with scenarios {
  expected = """
    quantity,process,cost,unit_price,setup_charge,tooling_charge,margin_percent
    1,Saw,12.17,11.43,5.96,0.00,30.01
    2,Saw,17.17,11.43,5.96,0.00,40.42
    3,Saw,25.17,11.43,5.96,0.00,37.46
    4,Punch,28.00,3.29,14.29,14.29,32.91
    5,Punch,31.50,3.29,14.29,14.29,30.04
    6,Punch,32.00,3.29,14.29,14.29,33.77

    """
  with_tool(() => {
    expect run_command("costs -", input: shim_json) == CommandResult { stdout: expected }
  })
}

test "costs shows the margin at a price that's agreed for the first row" with scenarios {
  input = """
    \{"part": "Shim", "min_quantity": 2, "max_quantity": 6, "min_margin_percent": 20,
     "break_quantities": [5], "agreed_prices": [\{"quantity": 2, "unit_price": 8}],
     "processes": [
       \{"name": "Saw", "hourly_rate": 60, "setup_minutes": 6, "cycle_seconds": 60,
        "scrap_percent": 0, "sheet": \{"cost": 3, "parts": 2}}]}
    """
  expected = """
    quantity,process,cost,unit_price,margin_percent
    2,Saw,11.00,8.00,31.25
    3,Saw,15.00,8.00,37.50
    4,Saw,16.00,8.00,50.00
    5,Saw,20.00,5.00,20.00
    6,Saw,21.00,5.00,30.00

    """
  with_tool(() => {
    expect run_command("costs -", input) == CommandResult { stdout: expected }
  })
}
