// rack-repair [FILE] [--log] [--seed N]
import cli
import io
import system
import ./cluster { Cluster }
import ./event_log
import ./output
import ./scenario { Scenario }
import ./timeline { Timeline }
import ./usage { Usage }

// Simulates a storage cluster that repairs lost copies, and shows which blocks were endangered.
// Exits with 0 if every block is safe at the end, and with 1 if not.
data Options {
  file: cli.File?,  // a scenario in JSON, which is otherwise read from standard input
  log: Bool,        // first print each failure, decision and change to a disk
  seed: Int?,       // use this seed for the network, in place of the scenario's
}

Options is cli.Cli { file as "FILE", seed as "--seed N" }

fn read_scenario(options: Options) -> Scenario {
  reader = io.reader_or_stdin(options.file?.path())
  loaded = scenario.parse(reader.read_all())
  Scenario { ..loaded, seed: options.seed else loaded.seed }
}

// Returns true if every block is safe at the end.
fn run(take loaded: Scenario, is_logging: Bool, print: fn([u8]) fails io.Error) -> Bool {
  blocks = loaded.layout.blocks.size
  var cluster = Cluster.new(loaded), timeline = Timeline.new(blocks)
  var usage = Usage.new(cluster)
  while not cluster.is_over() {
    step = cluster.step()
    timeline.record(cluster, step)
    usage.record(cluster, step)
    if is_logging { print(event_log.lines(cluster.scenario.layout, step)) }
  }

  if is_logging { print("\n") }
  print(output.results(cluster, timeline, usage))
  timeline.ends_safe()
}

// Prints the message on standard error, with any control characters escaped, and returns the code.
fn report_error(exit_code: u8, message: Str) -> u8 {
  io.report(exit_code, "rack-repair: {system.unquoted_line(message)}")
}

fn main() -> u8 {
  options = cli.read<Options>("rack-repair") catch e { return cli.report(e) }
  loaded = read_scenario(options) catch e {
    return match e {
      scenario.Invalid(invalid) => report_error(2, invalid.message)
      io.Error(reason) => report_error(2, "{reason}")
    }
  }

  var ends_safe = false
  io.with_stdout(print => ends_safe = run(loaded, options.log, print)) catch e {
    return report_error(3, "the output is incomplete: {e}")
  }

  if ends_safe { 0 } else { 1 }
}
