// Turns a job into a price list.
import ./agreed
import ./choose { has_no_wasted_break }
import ./job { Job, Quantity }
import ./margin { earns_margin, earns_throughout }
import ./prices { PriceList, Row }
import ./rules {
  are_priced_right, has_no_charges, has_right_charges, is_priced_right, is_safe, keeps_margin,
  spans_range,
}
import ./scan { Engine, Findings, Stretch, scan }
import ./stretches { cover_range }
import ./zones { Zone, Zones, are_right }

// What every command prints from: the price list, and where each process is the cheapest.
pub data Pricing { prices: PriceList, zones: List<Zone> }

// Says that the list has a row for each stretch, with that stretch's charges.
spec fn has_rows(list: PriceList, stretches: [Stretch]) -> Bool {
  list.rows.size == stretches.size and every at, stretch in stretches {
    list.rows[at].quantity == stretch.first and list.rows[at].charges == stretch.charges
  }
}

// Says that each row has the price that was found for it, or the next row's if that's more.
spec fn has_found_prices(list: PriceList, found: [Findings]) -> Bool {
  list.rows.size == found.size and every at, findings in found {
    list.rows[at].price == max(findings.price, list.rows.get(at + 1)?.price else 1)
  }
}

// The list is built from the top down, since a price can't be below the next one.
fn list_of(stretches: [Stretch], found: [Findings]) -> PriceList {
  require stretches.size >= 1, found.size == stretches.size
  claim has_rows(result, stretches) and has_found_prices(result, found)

  top = stretches.size - 1
  var list = PriceList(Row {
    quantity: stretches[top].first,
    price: found[top].price,
    charges: stretches[top].charges,
  })

  for at in reverse 0..top {
    invariant has_rows(list, stretches[at..]) and has_found_prices(list, found[at..])

    list.add_first(stretches[at].first, found[at].price, stretches[at].charges)
  }

  list
}

// Returns a pricing that has a row for every stretch, each at its lowest price.
fn full_pricing(job: Job, stretches: [Stretch], engine: Engine) -> Pricing {
  proved require cover_range(stretches, job)
  claim has_rows(result.prices, stretches)
  claim spans_range(job, result.prices) and are_priced_right(job, result.prices)
  claim are_right(result.zones, job, job.min_quantity, job.max_quantity)
  claim if engine is :plain { scan.vector_scan never called }

  found = scan(job, stretches, engine)
  list = list_of(stretches, found)
  prove every position in 0..list.rows.size { is_priced_right(job, list, position) } by {
    rules.found_row_is_right(job, list, position, found[position].price)
  }

  var zones = Zones(job.min_quantity)
  for at, findings in found {
    invariant zones.describe(
      job,
      job.min_quantity,
      if at == 0 { job.min_quantity - 1 } else { stretches[at - 1].last },
    )

    zones.append(findings.zones)
  }

  Pricing { prices: list, zones: zones.list() }
}

// Returns the pricing that the job would have without any agreed prices.
fn lowest_pricing(job: Job, engine: Engine) -> Pricing {
  claim job.separate_charges or has_no_charges(result.prices)
  claim keeps_margin(job, result.prices) by {
    prove every quantity in job.min_quantity..=job.max_quantity {
      row = result.prices.row_for(quantity)
      earns_margin(job, quantity, row.charges.setup + row.charges.tooling, row.price)
    } by {
      rules.right_rows_earn_margin(job, result.prices, quantity)
    }
  }

  // Rows start just where the customer asked, or else there are no more than the job allows, and
  // each takes at least 2% off.
  claim if job.break_quantities is some(named) {
    every quantity: Quantity {
      result.prices.rows.any(row => row.quantity == quantity)
        == (quantity == job.min_quantity or named.has(quantity))
    }
  } else {
    result.prices.rows.size <= job.max_breaks and has_no_wasted_break(result.prices)
  }

  claim has_right_charges(job, result.prices)
  claim are_priced_right(job, result.prices)

  // Without charges, a cent less would miss the margin on some order from the break up.
  claim job.separate_charges or every row in result.prices.rows {
    row.price == 1 or not earns_throughout(job, row.quantity, job.max_quantity, 0, row.price - 1)
  } by {
    if not job.separate_charges { rules.right_rows_are_lowest(job, result.prices) }
  }

  // The zones cover the range, and each names just the processes that its orders are costed by.
  claim are_right(result.zones, job, job.min_quantity, job.max_quantity)
  claim if engine is :plain { scan.vector_scan never called }

  if job.break_quantities is some(named) {
    var starts: List<Quantity> = copy named
    if starts[0] != job.min_quantity { starts.insert(0, job.min_quantity) }
    return full_pricing(job, stretches.starting_at(job, starts), engine)
  }

  full = full_pricing(job, stretches.at_round_quantities(job), engine)
  proof rules.right_rows_are_lowest(job, full.prices)
  Pricing { prices: choose.best_list(job, full.prices, engine), zones: full.zones }
}

// Fails if the job's agreed prices can't be held.
pub fn Pricing.new(job: Job, engine: Engine) -> Pricing {
  claim if succeeds { is_safe(job, result.prices) }
  claim if succeeds {
    are_right(result.zones, job, job.min_quantity, job.max_quantity)
  }

  // Agreed prices change nothing else, so the rest of the pricing is as `lowest_pricing` claims.
  claim if succeeds {
    agreed.are_typed_over(job, lowest_pricing(job, engine).prices, result.prices)
  }

  claim if job.agreed_prices is none { succeeds and result == lowest_pricing(job, engine) }
  claim if job.break_quantities is none { succeeds and has_no_wasted_break(result.prices) }

  // They're refused only if they'd miss the margin, or make a price rise, which no PriceList can.
  claim if fails {
    every list: PriceList {
      not (agreed.are_typed_over(job, lowest_pricing(job, engine).prices, list)
        and keeps_margin(job, list))
    }
  }

  claim if engine is :plain { scan.vector_scan never called }

  lowest = lowest_pricing(job, engine)
  prove every list: PriceList {
    if agreed.are_typed_over(job, lowest.prices, list) {
      keeps_margin(job, list) == agreed.is_no_cheaper(list, lowest.prices)
    }
  } by {
    rules.margin_needs_lowest(job, lowest.prices, list)
  }

  Pricing { prices: agreed.hold(job, lowest.prices), zones: lowest.zones }
}
