// Jobs and processes that the tests share.
import sim
import ./job { Hundredths, Job, Process, Sheet, Tool }

pub const bracket_json: Str = embed "../examples/bracket.json"

pub fn bracket() -> Job {
  job.parse(bracket_json) catch e { panic("the example is valid: {e}") }
}

// A process that costs nothing, for a test to add one cost to.
pub fn free_process() -> Process {
  Process {
    name: "Free",
    hourly_rate: 0,
    setup_minutes: 0,
    cycle_seconds: 0,
    scrap_percent: 0,
    sheet: Sheet { cost: 0, parts: 1 },
  }
}

// Draws a number up to `most`, favoring 0, the limit itself and small numbers.
pub fn up_to(most: Int) -> Int {
  match Sim.below(8) {
    0 => 0
    1 => most
    2 | 3 => Sim.below(min(most, 12) + 1)
    else => Sim.below(most + 1)
  }
}

// Draws a process that a small shop might have, so that several of them compete.
pub fn shop_process(name: Str) -> Process {
  tool = Tool { cost: Hundredths.units(up_to(20_000)), life: 1 + up_to(400) }
  Process {
    name,
    hourly_rate: Hundredths.units(up_to(15_000)),
    setup_minutes: Hundredths.units(up_to(12_000)),
    cycle_seconds: Hundredths.units(up_to(6000)),
    scrap_percent: Hundredths.units(up_to(sim.one_of([500, 9000]))),
    sheet: Sheet { cost: Hundredths.units(up_to(6000)), parts: 1 + up_to(60) },
    tool: if Sim.below(3) == 0 { none } else { tool },
  }
}
