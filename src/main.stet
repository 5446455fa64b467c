// The command line. This is the only module that reads or writes anything.
import cli
import io
import system
import ./job { Job, Quantity }
import ./quote { Quote }
import ./report
import ./scan { Engine }

// Turns the costs of making a part into a short price list. JOB is a JSON file, or - for standard
// input.
data Options { command: Command }

type Command =
  | list(job: cli.FileOrDash, ListOptions)          // print the price list
  | order(job: cli.FileOrDash, quantity: Quantity)  // show how one order is costed
  | costs(job: cli.FileOrDash)                      // write every quantity's cheapest cost as CSV

data ListOptions {
  plain: Bool,  // use the slow integer version, to check the SIMD one
}

Options is cli.Cli { command as "COMMAND" }

fn read_job(file: cli.FileOrDash) -> Job {
  reader = io.reader_or_stdin(file.path())
  job.parse(reader.read_all())
}

fn run(options: Options) {
  match options.command {
    :list(file, list) => {
      job = read_job(file)
      engine: Engine = if list.plain { :plain } else { :vector }
      io.with_stdout(add => add(report.price_list(job, Quote(job, engine))))
    }
    :order(file, quantity) => io.with_stdout(add => add(report.order(read_job(file), quantity)))
    :costs(file) => io.with_stdout(add => report.costs(read_job(file), add))
  }
}

fn main() -> u8 {
  options = cli.read<Options>("breaks") catch e { return cli.report(e) }
  run(options) catch e { return io.report(1, "breaks: {system.unquoted_line("{e}")}") }

  0
}
