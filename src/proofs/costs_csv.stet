// Why a line that's copied, with only its last digits replaced, is the line that would be written.
part of costs_csv

// Says that a line differs from the one before only as its ending says, unless that's `changed`.
spec fn is_ending(ending: u32, job: Job, first: Int, margins: [F64; block_size], k: Int) -> Bool {
  opaque
  if ending >= changed { return true }
  if k < 1 or k >= block_size or first < 1 or first + k > job.max_quantity { return false }

  before = cost.cheapest(job.processes, first + k - 1)
  best = cost.cheapest(job.processes, first + k)
  best.process == before.process
    and shown_margin(margins[k]) == shown_margin(margins[k - 1])
    and best.cost >= before.cost
    and best.cost / 1_000_000 == before.cost / 1_000_000
    and ending == best.cost % 1_000_000
}

type Cents = Int where 0 <= it <= largest_cost

proof fn millions_are_exact(x: F64, cents: Cents) {
  require x == F64(cents)
  claim million.round_up(x + 1.0) - 1.0 == F64(cents / 1_000_000)

  recipe.rounds_up(x + 1.0, cents + 1, 1_000_000, cents / 1_000_000 + 1)
  floats.difference_is_exact(million.round_up(x + 1.0), 1.0, cents / 1_000_000 + 1, 1)
}

proof fn last_six_are_exact(x: F64, y: F64, cents: Cents, millions: Int, rest: Int) {
  require 0 <= millions <= 900_000, 0 <= rest < 1_000_000, cents == millions * 1_000_000 + rest
  require x == F64(cents), y == F64(millions)
  claim (x - y * 1e6 + 0.5).to_int_clamped(0, changed) == rest

  prove F64(rest) <= x - y * 1e6 + 0.5 < F64(rest + 1)
}

proof fn ending_is_right(
  block: Block,
  job: Job,
  margins: [F64; block_size],
  k: Int,
  x: F64,
  y: F64,
) {
  require block.is_right(job), 1 <= k < block.size
  require identical(x, million.round_up(block.costs[k] + 1.0) - 1.0)
  require identical(y, million.round_up(block.costs[k - 1] + 1.0) - 1.0)
  require block.processes[k] == block.processes[k - 1], margins[k] == margins[k - 1], x == y
  claim is_ending(
    u32((block.costs[k] - x * 1e6 + 0.5).to_int_clamped(0, changed)),
    job,
    block.first,
    margins,
    k,
  )

  before = cost.cheapest(job.processes, block.first + k - 1)
  best = cost.cheapest(job.processes, block.first + k)
  prove lanes.is_cheapest(job, block.first + k - 1, block.costs[k - 1], block.processes[k - 1])
  prove lanes.is_cheapest(job, block.first + k, block.costs[k], block.processes[k])
  cost.cheapest_never_falls(job.processes, block.first + k - 1, block.first + k)
  millions_are_exact(block.costs[k - 1], before.cost)
  millions_are_exact(block.costs[k], best.cost)
  last_six_are_exact(block.costs[k], x, best.cost, best.cost / 1_000_000, best.cost % 1_000_000)
}

spec fn Layout.copy_of(self, line: [u8], four: Int, six: Int) -> [u8] {
  require line.size == @size
  claim result.size == @size

  line[..@quantity_end - 4]
    + four_digits(four)
    + line[@quantity_end..@cost_end - 7]
    + four_digits(six / 100)
    + [line[@cost_end - 3]]
    + two_digits(six % 100)
    + line[@cost_end..]
}

spec fn Layout.copies(self, line: [u8], last_four: Int, endings: [u32], count: Int) -> [u8] {
  require line.size == @size, 0 <= count <= endings.size
  claim result.size == count * @size

  if count == 0 { return [] }
  @copies(line, last_four, endings, count - 1)
    + @copy_of(line, last_four + count - 1, endings[count - 1])
}

spec fn Layout.fits(self, template: Template, quantity: Int, cents: Int, margin: Int) -> Bool {
  quantity >= 1000
    and cents >= 100_000
    and margin >= 0
    and @size == template.line(quantity, cents, margin).size
    and @quantity_end == decimal(quantity).size
    and @cost_end == @quantity_end + template.after_quantity.text.size + hundredths(cents).size
}

proof fn copy_is_line(
  layout: Layout,
  template: Template,
  quantity: Int,
  cents: Int,
  margin: Int,
  later: Int,
  dearer: Int,
) {
  require layout.fits(template, quantity, cents, margin)
  require later >= quantity, later / 10_000 == quantity / 10_000
  require dearer >= cents, dearer / 1_000_000 == cents / 1_000_000
  claim layout.copy_of(template.line(quantity, cents, margin), later % 10_000, dearer % 1_000_000)
    == template.line(later, dearer, margin)

  digits.ends_with_group(quantity)
  digits.ends_with_group(cents / 100)
  prove digits.before_last_four(later) == digits.before_last_four(quantity)
  prove digits.before_last_four(dearer / 100) == digits.before_last_four(cents / 100)

  head = digits.before_last_four(quantity)
  middle = template.after_quantity.text.bytes + digits.before_last_four(cents / 100)
  tail = template.after_cost.text.bytes + hundredths(margin) + template.after_margin.text.bytes
  prove template.line(quantity, cents, margin)
    == head
      + four_digits(quantity % 10_000)
      + middle
      + four_digits(cents / 100 % 10_000)
      + ['.']
      + two_digits(cents % 100)
      + tail
  prove template.line(later, dearer, margin)
    == head
      + four_digits(later % 10_000)
      + middle
      + four_digits(dearer / 100 % 10_000)
      + ['.']
      + two_digits(dearer % 100)
      + tail
  copy_replaces(
    layout,
    head,
    four_digits(quantity % 10_000),
    middle,
    four_digits(cents / 100 % 10_000),
    two_digits(cents % 100),
    tail,
    later % 10_000,
    dearer % 1_000_000,
  )
}

proof fn copy_replaces(
  layout: Layout,
  head: [u8],
  a: [u8],
  middle: [u8],
  b: [u8],
  c: [u8],
  tail: [u8],
  four: Int,
  six: Int,
) {
  require a.size == 4, b.size == 4, c.size == 2, layout.quantity_end == head.size + 4
  require layout.cost_end == layout.quantity_end + middle.size + 7,
    layout.size == layout.cost_end + tail.size
  claim layout.copy_of(head + a + middle + b + ['.'] + c + tail, four, six)
    == head
      + four_digits(four)
      + middle
      + four_digits(six / 100)
      + ['.']
      + two_digits(six % 100)
      + tail
}

proof fn copies_are_lines(
  lines: Lines,
  start: Int,
  i: Int,
  layout: Layout,
  endings: [u32],
  count: Int,
) {
  require 0 <= start <= i, 0 <= count <= endings.size, lines.has(i), lines.has(i + count)

  spec quantity = lines.first + i
  spec best = cost.cheapest(lines.job.processes, quantity)
  spec last = cost.cheapest(lines.job.processes, quantity + count)

  require layout.fits(
    lines.templates[best.process],
    quantity,
    best.cost,
    shown_margin(lines.margins[i]),
  )
  require quantity % 10_000 + count < 10_000
  require every j in 0..count {
    endings[j] < changed and is_ending(endings[j], lines.job, lines.first, lines.margins, i + 1 + j)
  }

  decreases count

  claim last.process == best.process
    and last.cost >= best.cost
    and last.cost / 1_000_000 == best.cost / 1_000_000
  claim shown_margin(lines.margins[i + count]) == shown_margin(lines.margins[i])
  claim lines.text(start, i + 1 + count)
    == lines.text(start, i + 1)
      + layout.copies(lines.line(i), quantity % 10_000 + 1, endings, count)

  if count == 0 { return }

  copies_are_lines(lines, start, i, layout, endings, count - 1)
  prove is_ending(endings[count - 1], lines.job, lines.first, lines.margins, i + count)
  prove last.process == best.process and endings[count - 1] == last.cost % 1_000_000
  copy_is_line(
    layout,
    lines.templates[best.process],
    quantity,
    best.cost,
    shown_margin(lines.margins[i]),
    quantity + count,
    last.cost,
  )
  prove (quantity + count) % 10_000 == quantity % 10_000 + count
  prove lines.line(i + count)
    == layout.copy_of(lines.line(i), quantity % 10_000 + count, endings[count - 1])
}
