import ./job { Sheet, Tool }
import ./samples { bracket, free_process, shop_process }

// Works the order through the shop a part at a time, with no division.
fn cost_on_the_floor(process: Process, quantity: Int) -> Int {
  var cents = 0, good = 0, sheet_left = 0, tool_left = 0
  var ticks = process.setup_minutes.units * 60
  while good < quantity * 10_000 {
    if sheet_left == 0 {
      sheet_left = process.sheet.parts
      cents += process.sheet.cost.units
    }

    if tool_left == 0 and process.tool is some(tool) {
      tool_left = tool.life
      cents += tool.cost.units
    }

    sheet_left -= 1
    tool_left -= 1
    ticks += process.cycle_seconds.units
    good += 10_000 - process.scrap_percent.units
  }

  cents + (ticks * process.hourly_rate.units).ceil_div(360_000)
}

test "a costing matches working the order a part at a time" (n: u8) {
  process = shop_process("A")
  quantity = Int(n) + 1
  expect costing(process, quantity).total == cost_on_the_floor(process, quantity)
}

test "an order that was costed by hand" {
  // 500 / 0.965 is 518.1. 75 minutes and 519 cycles of 28 s, at 80.00 an hour, come to 422.933.
  expect costing(bracket().processes[1], 500) == Costing {
    starts: 519,
    sheets: 13,
    tools: 1,
    machine: 42_294,
    material: 49_400,
    tooling: 14_000,
    total: 105_694,
  }
}

test "one part too many takes another sheet and another tool" {
  process = Process {
    ..free_process(),
    scrap_percent: 20,
    sheet: Sheet { cost: 10, parts: 25 },
    tool: Tool { cost: 100, life: 125 },
  }

  expect costing(process, 100) is Costing { starts: 125, sheets: 5, tools: 1, .. }
  expect costing(process, 101) is Costing { starts: 127, sheets: 6, tools: 2, .. }
}

test "the dearest order that can be entered still fits" {
  process = Process {
    name: "Dearest",
    hourly_rate: 100_000,
    setup_minutes: 1_000_000,
    cycle_seconds: 1_000_000,
    scrap_percent: 90,
    sheet: Sheet { cost: 10_000_000, parts: 1 },
    tool: Tool { cost: 10_000_000, life: 1 },
  }

  expect costing(process, 100_000_000).total == 4_777_777_944_444_444_445
}

test "the cheapest process depends on the quantity, and a tie goes to the first" {
  processes = bracket().processes
  expect [10, 1000, 50_000].map(quantity => cheapest(processes, quantity).process) == [0, 1, 2]
  expect cheapest([processes[2], processes[0], processes[0]], 10).process == 1
}
