// The command line. This is the only module that reads or writes anything.
import cli
import io
import system
import ./job

// Turns the costs of making a part into a short price list.
data Options { file: cli.FileOrDash }

Options is cli.Cli { file as "JOB" }

fn read_job(file: cli.FileOrDash) -> job.Job {
  reader = io.reader_or_stdin(file.path())
  job.parse(reader.read_all())
}

fn main() -> u8 {
  options = cli.read<Options>("breaks") catch e { return cli.report(e) }
  entered = read_job(options.file) catch e {
    return io.report(1, "breaks: {system.unquoted_line("{e}")}")
  }

  Console.print("{entered.part}: {entered.processes.size.with_noun("process", "processes")}")
  0
}
