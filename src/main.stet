// The command. It's the only module that reads or prints anything.
import cli
import io
import json
import ./generate { Recipe }
import ./report
import ./scenario
import ./simulation
import ./timeline { Timeline }

// Simulates rented machines that evacuate their results after an eviction notice.
type Command =
  | run(scenario: cli.FileOrDash, Run)  // simulate a scenario file, or - for standard input
  | generate(Recipe)                    // print a made-up scenario

data Run {
  seed: u64 = 1,   // decides the network's luck
  timeline: Bool,  // show the bargaining, second by second
}

Command is cli.Cli

fn run(file: cli.FileOrDash, options: Run) {
  setup = scenario.parse(io.reader_or_stdin(file.path()).read_all())
  var story = Timeline(setup)
  io.with_stdout(print => {
    entries = simulation.run(setup, options.seed, (now, event) => {
      if options.timeline and story.line(now, event) is some(line) { print(line) }
    })

    if options.timeline { print("\n") }
    print(report.write(setup, entries))
  })
}

fn main() -> u8 {
  command = cli.read<Command>("two-minutes") catch e { return cli.report(e) }
  match command {
    :run(file, options) => run(file, options) catch e { return io.report(2, "two-minutes: {e}") }
    :generate(recipe) => Console.print(json.pretty(json.encode(generate.from(recipe))))
  }

  0
}
