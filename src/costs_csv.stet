// Writes a CSV line for every quantity. There may be many millions, so they're passed on in pieces.
part proofs/costs_csv

import csv
import ./columns
import ./cost
import ./digits { four_digits, hundredths, put_hundredths, put_whole, two_digits }
import ./floats
import ./grid { Grid, grid_size }
import ./job { Hundredths, Job, largest_cost, hundred_percent }
import ./lanes { Block }
import ./pattern { Patterns, block_size }
import ./prices { PriceList, Row }
import ./recipe { Divisor }
import ./rules { is_safe }

// A file system takes whole pieces of this size the fastest.
const best_piece_size = 1 << 17

// Text that's the same in many lines. If it's short, it's copied whole from `padded`.
type Filler { text: Text, padded: [u8; short_size] }
  claim @text.size > short_size or @padded[..@text.size] == @text.bytes

const short_size = 32

fn Filler.new(text: Str) -> Filler {
  var padded = [u8(0); short_size]
  if text.size <= short_size { padded[..text.size].copy_from(text.bytes) }
  Filler { text, padded }
}

inline fn Filler.put(self, edit out: [u8], at: Size) -> Size {
  claim result == at + @text.size
    and result <= out.size
    and out[..result] == (old out)[..at] + @text.bytes

  if @text.size <= short_size {
    out[at..at + short_size].copy_from(@padded)
  } else {
    out[at..at + @text.size].copy_from(@text.bytes)
  }

  at + @text.size
}

// What follows each of a line's three numbers, for one process in one row of the price list.
type Template { after_quantity: Filler, after_cost: Filler, after_margin: Filler }

spec fn Template.line(self, quantity: Int, cents: Int, margin: Int) -> [u8] {
  require quantity >= 0, cents >= 0, margin >= 0

  decimal(quantity)
    + @after_quantity.text.bytes
    + hundredths(cents)
    + @after_cost.text.bytes
    + hundredths(margin)
    + @after_margin.text.bytes
}

// A name may need quotes, and then so do the cells after it. So the text comes from a line that the
// csv module has written, with a 7 for each number.
fn Template.new(name: Str, amounts: [Int]) -> Template {
  var writer = csv.Writer.for_people(',', line_ending: :lf)
  for cell in ["7", name, "7", "7"] { writer.write_cell(cell) }
  for _ in amounts { writer.write_cell("7") }
  line = writer.take_text()

  var (rest, after_margin) = cut_at_number(line)
  var after_cost = ""
  for cents in reverse amounts {
    (before, after) = cut_at_number(rest)
    after_cost = "{Hundredths.units(cents).text()}{after}{after_cost}"
    rest = before
  }

  (to_cost, gap) = cut_at_number(rest)
  Template {
    after_quantity: Filler(to_cost.strip_prefix("7") else panic("a number needs no quotes")),
    after_cost: Filler("{gap}{after_cost}"),
    after_margin: Filler(after_margin),
  }
}

// Returns the amounts that a row's lines show between the cost and the margin.
fn amounts_of(job: Job, row: Row) -> List<Int> {
  columns.shown(job.separate_charges).map(column => column.cents(row))
}

fn cut_at_number(line: Str) -> (Str, Str) {
  (before, some(after)) = line.cut_last('7') else panic("the line has a cell for each number")
  (before, after)
}

// What a block's lines should be. Each has its quantity, the template of the process that the plain
// version costs it by, and that cost. The margins are taken as they come.
spec data Lines { job: Job, templates: List<Template>, first: Int, margins: [F64; block_size] }

spec fn Lines.has(self, at: Int) -> Bool {
  0 <= at < block_size
    and 1 <= @first
    and @first + at <= @job.max_quantity
    and @templates.size == @job.processes.size
}

spec fn Lines.line(self, at: Int) -> [u8] {
  if not @has(at) { return [] }

  best = cost.cheapest(@job.processes, @first + at)
  @templates[best.process].line(@first + at, best.cost, shown_margin(@margins[at]))
}

spec fn Lines.text(self, start: Int, end: Int) -> [u8] {
  decreases end - start

  if end <= start { [] } else { @text(start, end - 1) + @line(end - 1) }
}

spec fn shown_margin(margin: F64) -> Int {
  opaque

  claim result >= 0

  margin.to_int(0, hundred_percent) else 0
}

// The lines that haven't been passed on are `bytes[..size]`. `next` is the quantity to add next.
type Buffer { bytes: List<u8>, size: Size, next: Int }

fn Buffer.pass_on<E>(edit self, count: Size, add: fn([u8]) fails E) {
  require count <= @size

  add(@bytes[..count])
  @size -= count
  @bytes.copy_items(count, 0, @size)
}

// Adds the lines of a block from `start` up to `end`, which are all in the section's row.
fn Buffer.add_lines(
  edit self,
  job: ProofOnly<Job>,
  list: ProofOnly<PriceList>,
  block: Block,
  margins: [F64; block_size],
  start: Size,
  end: Size,
  section: Section,
) {
  require start <= end <= block.size, @size <= @bytes.size
  proved require block.is_right(job), section.is_for(job, list), block.first + start == @next
  proved require every quantity in block.first + start..block.first + end {
    quantity >= list.rows[0].quantity and list.row_for(quantity) == section.row
  }

  spec lines = Lines { job, templates: section.templates, first: block.first, margins }

  claim @next == block.first + end
  claim @size <= @bytes.size
    and @bytes[..@size] == (old @bytes)[..old @size] + lines.text(start, end)

  @bytes.grow_to(@size + (end - start) * section.most_per_line, 0)
  edit out = @bytes[..]
  endings = cost_endings(job, block, margins)
  var at = @size, i = start
  while i < end {
    invariant start <= i <= end and at <= out.size
    invariant out[..at] == (old @bytes)[..old @size] + lines.text(start, i)

    spec earlier = out[..at]
    best = block.get(i)
    prove lanes.is_cheapest(job, block.first + i, block.costs[i], block.processes[i])
    prove best == cost.cheapest(job.processes, block.first + i)
    quantity = block.first + i
    margin = margins[i].to_int(0, hundred_percent) else panic("every quantity earns a margin")
    template = section.templates[best.process]

    quantity_end = put_whole(edit out, at, quantity)
    cost_start = template.after_quantity.put(edit out, quantity_end)
    cost_end = put_hundredths(edit out, cost_start, best.cost)
    margin_end = put_hundredths(edit out, template.after_cost.put(edit out, cost_end), margin)
    size = template.after_margin.put(edit out, margin_end) - at
    prove margin == shown_margin(margins[i])
    prove lines.line(i) == template.line(quantity, best.cost, margin)
    prove out[..at + size] == earlier + lines.line(i)
    prove out[at..at + size] == lines.line(i)

    // A line can be copied if its numbers have all the digits that will be replaced.
    var count: Size = 1
    if size <= longest_copied and quantity >= 1000 and best.cost >= 100_000 {
      layout = Layout { size, quantity_end: quantity_end - at, cost_end: cost_end - at }
      last_four = quantity % 10_000
      later = endings[i + 1..min(end, i + 10_000 - last_four)]
      prove layout.fits(template, quantity, best.cost, margin)
      count += repeat_line(edit out[at..], layout, last_four + 1, later)
      proof copies_are_lines(lines, start, i, layout, later, count - 1)
      prove out[..at + count * size]
        == earlier + lines.line(i) + layout.copies(lines.line(i), last_four + 1, later, count - 1)
    }

    at += count * size
    i += count
  }

  @size = at
  @next = block.first + end
}

const longest_copied = 64

// Where a line and two of its numbers end.
type Layout { size: Size, quantity_end: Size, cost_end: Size }
  where 4 <= quantity_end <= size, quantity_end + 7 <= cost_end < size, size <= longest_copied

// Most lines differ from the one before only in the last four digits of the quantity, and the last
// six of the cost. Those six are a line's ending, or it's `changed` if anything else is different.
const changed = 1_000_000
const million = Divisor(1_000_000)

simd fn cost_endings(
  job: ProofOnly<Job>,
  block: Block,
  margins: [F64; block_size],
) -> [u32; block_size] {
  proved require block.is_right(job)
  claim every k in 1..block.size { is_ending(result[k], job, block.first, margins, k) }

  var millions = [0.0; block_size], endings = [u32(changed); block_size]
  for k in 0..block_size { millions[k] = million.round_up(block.costs[k] + 1.0) - 1.0 }
  for k in 1..block_size {
    is_like_last = (block.processes[k] == block.processes[k - 1])
      & (margins[k] == margins[k - 1])
      & (millions[k] == millions[k - 1])
    proof if is_like_last and k < block.size {
      ending_is_right(block, job, margins, k, millions[k], millions[k - 1])
    }

    ending = if is_like_last { block.costs[k] - millions[k] * 1e6 + 0.5 } else { F64(changed) }
    endings[k] = u32(ending.to_int_clamped(0, changed))  // A guard isn't vectorized.
  }

  endings
}

// `out` begins with a line. This copies it for each of `endings` up to the first that's `changed`,
// numbers the copies from `last_four`, and returns how many there are.
simd fn repeat_line(edit out: [u8], layout: Layout, last_four: Size, endings: [u32]) -> Size {
  require last_four + endings.size <= 10_000
  claim result <= endings.size and every j in 0..result { endings[j] < changed }
  spec first = (old out)[..layout.size]
  claim (result + 1) * layout.size <= out.size
    and out[..(result + 1) * layout.size]
      == first + layout.copies(first, last_four, endings, result)

  var model = [u8(0); longest_copied]
  model.copy_from(out[..longest_copied])
  var at: Size = layout.size
  for count, ending in endings {
    invariant at == (count + 1) * layout.size and at <= out.size

    if ending >= changed { return count }

    edit line = out[at..at + longest_copied]
    line.copy_from(model)
    digits.replace_last_four(edit line, layout.quantity_end, last_four + count)
    digits.replace_last_six(edit line, layout.cost_end, ending)
    at += layout.size
  }

  endings.size
}

// The lines that sell at the price list's row at `position`, with a template for each process.
type Section { position: Size, row: Row, templates: List<Template>, most_per_line: Size }

// Says that the section has its row, and each template has its amounts and its process's name.
spec fn Section.is_for(self, job: Job, list: PriceList) -> Bool {
  @position < list.rows.size
    and @row == list.rows[@position]
    and @templates.size == job.processes.size
    and every at, process in job.processes {
      if Template(process.name, amounts_of(job, @row)) returns made { @templates[at] == made }
    }
}

fn Section.new(job: Job, list: PriceList, position: Size) -> Section {
  claim result.position == position and result.is_for(job, list)

  row = list.rows[position]
  templates = job.processes.map(process => Template(process.name, amounts_of(job, row)))
  longest =
    templates.map(made => made.after_quantity.text.size + made.after_cost.text.size).max() else 0
  Section {
    position,
    row,
    templates,
    most_per_line: longest + 3 * (digits.most_bytes + short_size),
  }
}

// Costs all of a job's quantities, in the narrowest lanes that hold them, and passes on a block at
// a time.
fn each_block<E>(job: Job, visit: fn(Block) fails E) {
  patterns =
    Patterns.of(job) else return lanes.each_block(job, job.min_quantity, job.max_quantity, visit)

  var grid = Grid(patterns), block = Block {}
  for first in job.min_quantity..=job.max_quantity by grid_size {
    grid.fill(first, min(grid_size, job.max_quantity - first + 1))
    for start in 0..grid.size by block_size {
      last = min(start + block_size, grid.size) - 1
      if grid.is_exact(last) {
        grid.copy_block(start, edit block)
        visit(block)
      } else {
        lanes.each_block(job, first + start, first + last, visit)
      }
    }
  }
}

// It runs on one core, since writing another core's lines takes longer than making them.
pub fn write<E>(
  job: Job,
  list: PriceList,
  add: fn([u8]) fails E,
  piece_size: Size = best_piece_size,
) {
  require piece_size >= 1
  proved require is_safe(job, list)

  titles = columns.shown(job.separate_charges).map(column => column.csv_title).join(",")
  header = "quantity,process,cost,{titles},margin_percent\n"
  var buffer = Buffer { bytes: copy header.bytes, size: header.size, next: job.min_quantity }

  var section = Section(job, list, 0)
  buffer.bytes.reserve(piece_size + block_size * section.most_per_line)
  known_job: ProofOnly<Job> = proof_only(job)
  known_list: ProofOnly<PriceList> = proof_only(list)
  each_block(job, block => {
    invariant list.rows[section.position].quantity <= buffer.next
    invariant every later in section.position + 1..list.rows.size {
      list.rows[later].quantity >= buffer.next
    }

    if block.first != buffer.next { panic("the blocks come in order") }

    var end: Size = 0
    for position in section.position..=list.position_of(block.first + block.size - 1) {
      invariant section.is_for(job, list) and buffer.next == block.first + end and end <= block.size
      invariant list.rows[position].quantity <= buffer.next

      if position != section.position { section = Section(job, list, position) }
      start = end
      end = if list.rows.get(position + 1) is some(next) {
        min(next.quantity - block.first, block.size)
      } else {
        block.size
      }

      margins = block.margins(section.row.charges.total(), section.row.price)
      buffer.add_lines(known_job, known_list, block, margins, start, end, section)
    }

    if buffer.size >= piece_size { buffer.pass_on(buffer.size - buffer.size % piece_size, add) }
  })

  if buffer.next <= job.max_quantity { panic("the blocks cover the range") }
  buffer.pass_on(buffer.size, add)
}
