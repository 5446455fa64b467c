// The rows that a list with separate charges could have. A row's charges depend on where it starts,
// and so its price depends on both of its ends.
import ./charges
import ./job { Job }
import ./margin { Charge, Price }
import ./prices { Break, PriceList }
import ./scan { Engine, Stretch, scan }

// `uncharged` has a row for each round quantity, at its lowest price without charges. Returns every
// row that joins some of those, at the lowest price that its own quantities and charges allow. The
// one at [last][first] goes from the start of row `first` to the end of row `last`.
pub fn possible(job: Job, uncharged: PriceList, engine: Engine) -> List<List<Break>> {
  var rows = List<List<Break>>(), open = List<Break>()
  for at, step in uncharged.breaks {
    open.push(Break { ..step, price: 1, charges: charges.for_row(job, step.quantity) })
    last = uncharged.last_of(at, job.max_quantity)

    // Few scans are needed. Many rows have the same charges, and most of those that started long
    // ago already have a price that would do with lower charges, or with none.
    var needed = Map<Charge, Price>()
    for edit row in open {
      charged = row.charges.total()
      if row.price >= step.price { continue }
      if needed.any((other, price) => other <= charged and price <= row.price) { continue }

      stretch = Stretch { first: step.quantity, last, charges: row.charges }
      price = needed.get_or_insert_by(charged, () => scan(job, [stretch], engine)[0].price)
      row.price = max(row.price, price)
    }

    rows.push(open)
  }

  rows
}
