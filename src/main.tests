// Runs the real main on a simulated machine. These are the tests of the command line, and the
// helpers for those in runs/, which has a file of whole runs for each subject.
import server/scenarios { CommandResult, run_command, start_command }
import ./sketch { Sketch, block, default_network, event }

const example: [u8] = embed "../examples/rack-outage.json"
const example_output: [u8] = embed "../examples/rack-outage.out"

fn with_tool(scene: fn()) {
  scenarios.run(main, autostart: false, files: [("example", example.utf8_lossy())], scene)
}

fn run_on(input: Sketch, arguments: Str = "") -> CommandResult {
  var outcome = CommandResult {}
  with_tool(() => outcome = run_command(arguments, input: input.to_json()))
  outcome
}

pub fn results_of(input: Sketch) -> Text { run_on(input).stdout }

pub fn expect_results(input: Sketch, stdout: Str, exit_code: u8 = 0) {
  expect run_on(input) == CommandResult { exit_code, stdout }
}

// The same with --log, so `stdout` has the log and then the results.
pub fn expect_run(input: Sketch, stdout: Str, exit_code: u8 = 0) {
  expect run_on(input, "--log") == CommandResult { exit_code, stdout }
}

pub fn expect_refusal(input: Sketch, message: Str) {
  expect run_on(input) == CommandResult { exit_code: 2, stderr: "rack-repair: {message}\n" }
}

test "the example, from a file or standard input" with scenarios {
  with_tool(() => {
    expected = CommandResult { stdout: example_output.utf8_lossy() }
    expect run_command("example") == expected
    expect run_command("", input: example.utf8_lossy()) == expected
    expect run_command("example --seed 1") == expected
    expect run_command("example --seed 2").stdout != expected.stdout
  })
}

test "a missing file or a bad option exits with 2" with scenarios {
  with_tool(() => {
    expect run_command("x")
      == CommandResult { exit_code: 2, stderr: "rack-repair: \"x\": no such file or folder\n" }
    expect run_command("example --seed x").exit_code == 2
  })
}

test "a scenario with a mistake is refused" with scenarios {
  input = Sketch { nodes: "a1 b1", blocks: [block("x", on: "")], ticks: 12 }
  expect_refusal(input, "block x needs 3 nodes, but the layout has 2")
}

test "a reader that goes away ends the tool with 141" with scenarios {
  with_tool(() => {
    process = start_command("example")
    process.close_output()
    expect process.wait_for_exit(1m) == 141
  })
}

test "--log tells the story of a run before its results" with scenarios {
  input = Sketch {
    nodes: "a1 b1 b2",
    blocks: [block("x", on: "a1 b1", copies: 2)],
    events: [event(3, "disconnect", node: "b1"), event(50, "reconnect", node: "b1")],
    ticks: 80,
    network: default_network,
  }

  log = [
    "    3  b1 is disconnected",
    "   23  coordinator: b1 is missing",
    "   25  coordinator: copy x from a1 to b2 (1 known copy)",
    "   30  b2 finishes a copy of x",
    "   35  coordinator: done copying x from a1 to b2",
    "   50  b1 is reconnected",
    "   52  coordinator: b1 is back",
    "   65  coordinator: trim x from b1",
    "   66  b1 deletes its copy of x",
  ]

  expect_run(input, "{log.join("\n")}\n\n{results_of(input)}")
}
