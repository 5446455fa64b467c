import sim
import ./cost
import ./samples { any_job, up_to }

test "rounding up is exact on each side of a multiple" (_run: u8) {
  divisor = 1 + up_to(1 << Sim.below(41))
  multiple = divisor * up_to((1 << 50) / divisor)
  for n in max(multiple - 1, 0)..=multiple + 1 {
    expect Divisor(divisor).round_up(F64(n)) == F64(n.ceil_div(divisor))
  }
}

test "the room is what's been paid for, less what's used" (_run: u8) {
  job = any_job(0)
  quantity = job.min_quantity
  for process in job.processes {
    good = hundred_percent - process.scrap_percent.units
    costing = cost.costing(process, quantity)
    life = tool_of(process).life
    ticks = process.setup_minutes.units * 60 + costing.starts * process.cycle_seconds.units
    paid = i128(costing.machine) * ticks_per_hour

    recipe = Recipe(process)
    needed = quantity * hundred_percent
    expect recipe.start_room(F64(quantity)) == F64(costing.starts * good - needed)
    expect recipe.sheet_room(F64(quantity))
      == F64(costing.sheets * process.sheet.parts * good - needed)
    expect recipe.tool_room(F64(quantity)) == F64(costing.starts.round_up(life) * good - needed)
    expect recipe.machine_room(F64(quantity))
      == F64(Int(paid - i128(ticks) * process.hourly_rate.units))
  }
}
