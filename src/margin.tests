// Works the margin out from the customer's bill, with none of the pricing code.
pub fn is_profitable(job: Job, quantity: Quantity, price: Int, charged: Int = 0) -> Bool {
  revenue = i128(price) * quantity + charged
  job.processes.any(process => {
    profit = revenue - cost.costing(process, quantity).total
    profit * 10_000 >= revenue * job.min_margin_percent.units
  })
}
