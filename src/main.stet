// The command line. This is the only module that reads or writes anything.
import cli
import error
import io
import system
import ./job { Job, Quantity }
import ./pricing { Pricing }
import ./report
import ./scan
import ./costs_csv

// Turns the costs of making a part into a short price list. JOB is a JSON file, or - for standard
// input.
data Options { command: Command }

type Command =
  | list(job: cli.FileOrDash, ListOptions)          // print the price list
  | quote(job: cli.FileOrDash)                      // print a quotation to send to the customer
  | order(job: cli.FileOrDash, quantity: Quantity)  // show how one order is costed and priced
  | costs(job: cli.FileOrDash)                      // write every quantity's cost and price as CSV

data ListOptions {
  plain: Bool,  // use the slow integer version, to check the SIMD one
}

Options is cli.Cli { command as "COMMAND" }

fn read_job(file: cli.FileOrDash) -> Job {
  reader = io.reader_or_stdin(file.path())
  job.parse(reader.read_all())
}

fn print_list(job: Job, options: ListOptions) {
  // Both engines print the same list, so no test could tell if --plain checked nothing.
  claim if options.plain { scan.vector_scan never called }

  pricing = Pricing(job, if options.plain { :plain } else { :vector })
  io.with_stdout(add => add(report.price_list(job, pricing)))
}

fn print_quotation(job: Job) {
  io.with_stdout(add => add(report.quotation(job, Pricing(job, :vector).prices)))
}

fn print_order(job: Job, quantity: Quantity) {
  // The list makes no promise about the margin outside its range.
  if quantity < job.min_quantity or quantity > job.max_quantity {
    // A fault in the job comes first, and only pricing it finds one in its agreed prices.
    if job.agreed_prices is not none { _ = Pricing(job, :vector) }

    fail error.other(
      "{quantity} is outside the quoted range, {job.min_quantity} to {job.max_quantity}"
    )
  }

  io.with_stdout(add => add(report.order(job, Pricing(job, :vector).prices, quantity)))
}

fn print_costs(job: Job) {
  io.with_stdout(add => costs_csv.write(job, Pricing(job, :vector).prices, add))
}

fn run(command: Command) {
  match command {
    :list(file, options) => print_list(read_job(file), options)
    :quote(file) => print_quotation(read_job(file))
    :order(file, quantity) => print_order(read_job(file), quantity)
    :costs(file) => print_costs(read_job(file))
  }
}

fn main() -> u8 {
  options = cli.read<Options>("breaks") catch e { return cli.report(e) }
  run(options.command) catch e { return io.report(1, "breaks: {system.unquoted_line("{e}")}") }

  0
}
