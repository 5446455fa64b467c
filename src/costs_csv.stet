// Writes a CSV row for every quantity. There may be many millions, so they're passed on in pieces.
import csv
import ./digits { put_hundredths, put_whole }
import ./grid { Grid, grid_size }
import ./job { Hundredths, Job, whole }
import ./lanes { Block }
import ./margin { Price }
import ./pattern { Patterns, row_size }
import ./prices { PriceList }
import ./recipe { Divisor, Recipe }

// A file system takes whole pieces of this size the fastest.
const best_piece_size = 1 << 17

// Text that's the same in many rows. If it's short, it's copied whole from `padded`.
type Filler { text: Text, padded: [u8; short_size] }

const short_size = 32

fn Filler.new(text: Str) -> Filler {
  var padded = [u8(0); short_size]
  if text.size <= short_size { padded[..text.size].copy_from(text.bytes) }
  Filler { text, padded }
}

inline fn Filler.put(self, edit out: [u8], at: Size) -> Size {
  if @text.size <= short_size {
    out[at..at + short_size].copy_from(@padded)
  } else {
    out[at..at + @text.size].copy_from(@text.bytes)
  }

  at + @text.size
}

// What follows each of a row's three numbers, for one process at one price.
type Template { after_quantity: Filler, after_cost: Filler, after_margin: Filler }

// A name may need quotes, and then so do the cells after it. So the text comes from a row that the
// csv module has written, with a 7 for each number.
fn Template.new(name: Str, price: Price) -> Template {
  var writer = csv.Writer.for_people(',', line_ending: :lf)
  price_text = Hundredths.units(price).text()
  for cell in ["7", name, "7", "7", "7"] { writer.write_cell(cell) }
  row = writer.take_text()
  (to_margin, after_margin) = cut_at_number(row)
  (to_price, after_price) = cut_at_number(to_margin)
  (to_cost, after_cost) = cut_at_number(to_price)

  Template {
    after_quantity: Filler(to_cost.strip_prefix("7") else panic("a number needs no quotes")),
    after_cost: Filler("{after_cost}{price_text}{after_price}"),
    after_margin: Filler(after_margin),
  }
}

fn cut_at_number(row: Str) -> (Str, Str) {
  (before, some(after)) = row.cut_last('7') else panic("the row has a cell for each number")
  (before, after)
}

// The rows that haven't been passed on are `bytes[..size]`.
type Buffer { bytes: List<u8> = [], size: Size = 0 }

fn Buffer.start_with(edit self, bytes: [u8]) {
  @bytes.grow_to(bytes.size, 0)
  @bytes[..bytes.size].copy_from(bytes)
  @size = bytes.size
}

// Adds the rows of a block from `start` up to `end`, which all sell at the tier's price.
fn Buffer.add_rows(edit self, block: Block, start: Size, end: Size, tier: Tier) {
  require start <= end <= block.size

  @bytes.grow_to(@size + (end - start) * tier.most_per_row, 0)
  edit out = @bytes[..]
  margins = block.margins(tier.price)
  endings = cost_endings(block, margins)
  var at = @size, i = start
  while i < end {
    best = block.get(i)
    quantity = block.first + i
    margin = margins[i].to_int(0, whole) else panic("every quantity earns a margin")
    template = tier.templates[best.process]

    quantity_end = put_whole(edit out, at, quantity)
    cost_start = template.after_quantity.put(edit out, quantity_end)
    cost_end = put_hundredths(edit out, cost_start, best.cost)
    margin_end = put_hundredths(edit out, template.after_cost.put(edit out, cost_end), margin)
    size = template.after_margin.put(edit out, margin_end) - at

    var count: Size = 1
    if size <= longest_copied and quantity >= 1000 and best.cost >= 100_000 {
      layout = Layout { size, quantity_end: quantity_end - at, cost_end: cost_end - at }
      last_four = quantity % 10_000
      later = endings[i + 1..min(end, i + 10_000 - last_four)]
      count += repeat_row(edit out[at..], layout, last_four + 1, later)
    }

    at += count * size
    i += count
  }

  @size = at
}

const longest_copied = 64

// Where a row and two of its numbers end.
type Layout { size: Size, quantity_end: Size, cost_end: Size }
  where 4 <= quantity_end <= size, 7 <= cost_end < size, size <= longest_copied

// Most rows differ from the one before only in the last four digits of the quantity, and the last
// six of the cost. Those six are a row's ending, or it's `changed` if anything else is different.
const changed = 1_000_000
const million = Divisor(1_000_000)

simd fn cost_endings(block: Block, margins: [F64; row_size]) -> [u32; row_size] {
  var millions = [0.0; row_size], endings = [u32(changed); row_size]
  for k in 0..row_size { millions[k] = million.round_up(block.costs[k] + 1.0) - 1.0 }
  for k in 1..row_size {
    is_like_last = (block.processes[k] == block.processes[k - 1])
      & (margins[k] == margins[k - 1])
      & (millions[k] == millions[k - 1])
    ending = if is_like_last { block.costs[k] - millions[k] * 1e6 } else { F64(changed) }
    endings[k] = u32(ending.to_int_clamped(0, changed))  // A guard isn't vectorized.
  }

  endings
}

// `out` begins with a row. This copies it for each of `endings` up to the first that's `changed`,
// numbers the copies from `last_four`, and returns how many there are.
simd fn repeat_row(edit out: [u8], layout: Layout, last_four: Size, endings: [u32]) -> Size {
  require last_four + endings.size <= 10_000
  claim result <= endings.size

  var model = [u8(0); longest_copied]
  model.copy_from(out[..longest_copied])
  var at: Size = layout.size
  for count, ending in endings {
    if ending >= changed { return count }

    edit row = out[at..at + longest_copied]
    row.copy_from(model)
    digits.replace_last_four(edit row, layout.quantity_end, last_four + count)
    digits.replace_last_six(edit row, layout.cost_end, ending)
    at += layout.size
  }

  endings.size
}

// The quantities up to `last` that sell at one price, with a template for each process.
type Tier { last: Int, price: Price, templates: List<Template>, most_per_row: Size }

fn Tier.new(job: Job, list: PriceList, quantity: Int) -> Tier {
  at = list.tier(quantity)
  price = list.breaks[at].price
  templates = job.processes.map(process => Template(process.name, price))
  longest = templates.map(template => template.after_quantity.text.size).max() else 0

  Tier {
    last: if list.breaks.get(at + 1) is some(next) { next.quantity - 1 } else { job.max_quantity },
    price,
    templates,
    most_per_row: longest + 3 * (digits.most_bytes + short_size),
  }
}

// Costs a job's quantities a block at a time, and writes their rows.
type Source {
  job: read Job,
  list: read PriceList,
  recipes: List<Recipe>,
  grid: Grid?,
  block: Block = Block {},
  tier: Tier,
  next: Int,
}

fn Source.is_done(self) -> Bool { @next > @job.max_quantity }

fn Source.cost_next_block(edit self) {
  left = @job.max_quantity - @next + 1
  if edit @grid is some(grid) {
    start = (@next - @job.min_quantity) % grid_size
    if start == 0 { grid.fill(@next, min(grid_size, left)) }
    if grid.is_exact(start + min(row_size, left) - 1) { return grid.copy_row(start, edit @block) }
  }

  @block.first = @next
  @block.size = min(row_size, left)
  @block.fill(@recipes)
}

// Adds rows until the buffer has `size` bytes, or there are no more.
fn Source.fill(edit self, edit buffer: Buffer, size: Size) {
  while buffer.size < size and not @is_done() {
    @cost_next_block()
    last = @block.first + @block.size - 1
    while @next <= last {
      if @next > @tier.last { @tier = Tier(@job, @list, @next) }
      end = min(@tier.last, last) + 1
      buffer.add_rows(@block, @next - @block.first, end - @block.first, @tier)
      @next = end
    }
  }
}

pub fn write<E>(job: Job, list: PriceList, add: fn([u8]) fails E) {
  write_in_pieces(job, list, best_piece_size, add)
}

fn write_in_pieces<E>(job: Job, list: PriceList, piece_size: Size, add: fn([u8]) fails E) {
  require piece_size >= 1

  patterns = Patterns.of(job)
  var source = Source {
    job,
    list,
    recipes: job.processes.map(process => Recipe(process)),
    grid: if patterns is some(suited) { Grid(suited) } else { none },
    tier: Tier(job, list, job.min_quantity),
    next: job.min_quantity,
  }

  var buffer = Buffer {}
  buffer.start_with("quantity,process,cost,unit_price,margin_percent\n")
  source.fill(edit buffer, piece_size)
  while not source.is_done() {
    ready = buffer.size - buffer.size % piece_size
    add(buffer.bytes[..ready])
    buffer.bytes.copy_items(ready, 0, buffer.size - ready)
    buffer.size -= ready
    source.fill(edit buffer, piece_size)
  }

  add(buffer.bytes[..buffer.size])
}
