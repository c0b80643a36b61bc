// The command. It's the only module that reads or prints anything.
import cli
import io
import ./report
import ./scenario
import ./simulation

// Simulates rented machines that evacuate their results after an eviction notice.
type Command =
  | run(scenario: cli.FileOrDash)  // simulate a scenario file, or - for standard input

Command is cli.Cli

fn run(file: cli.FileOrDash) {
  setup = scenario.parse(io.reader_or_stdin(file.path()).read_all())
  io.with_stdout(print => print(report.write(setup, simulation.run(setup))))
}

fn main() -> u8 {
  command = cli.read<Command>("two-minutes") catch e { return cli.report(e) }
  match command {
    :run(file) => run(file) catch e { return io.report(2, "two-minutes: {e}") }
  }

  0
}
