// Runs the real main on a simulated machine. These are the tests of the command line, and the
// helpers for those in runs/, which has a file of whole runs for each subject.
import server/scenarios { CommandResult, run_command, start_command, write_file }
import ./sketch { Network, Sketch, block, default_network, event }

const example: [u8] = embed "../examples/rack-outage.json"
const example_output: [u8] = embed "../examples/rack-outage.out"

fn with_tool(scene: fn()) {
  scenarios.run(main, autostart: false, files: [("example", example.utf8_lossy())], scene)
}

fn run_on(input: Sketch, arguments: Str = "") -> CommandResult {
  var outcome = CommandResult {}
  with_tool(() => outcome = run_command(arguments, input: input.to_json()))
  outcome
}

pub fn results_of(input: Sketch) -> Text { run_on(input).stdout }

pub fn expect_results(input: Sketch, stdout: Str, exit_code: u8 = 0) {
  expect run_on(input) == CommandResult { exit_code, stdout }
}

// The same with --log, so `stdout` has the log and then the results.
pub fn expect_run(input: Sketch, stdout: Str, exit_code: u8 = 0) {
  expect run_on(input, "--log") == CommandResult { exit_code, stdout }
}

pub fn expect_refusal(input: Sketch, message: Str) {
  expect run_on(input) == CommandResult { exit_code: 2, stderr: "rack-repair: {message}\n" }
}

test "the example, from a file or standard input" with scenarios {
  with_tool(() => {
    expected = CommandResult { stdout: example_output.utf8_lossy() }
    expect run_command("example") == expected
    expect run_command("", input: example.utf8_lossy()) == expected
    expect run_command("example --seed 1") == expected
    expect run_command("example --seed 2").stdout != expected.stdout
  })
}

test "a scenario is read from a folder, and its nodes' own transfer limits apply" with scenarios {
  input = Sketch {
    nodes: "a1 b1 b2",
    blocks: [
      block("x", on: "a1 b1", size: 2, copies: 2),
      block("y", on: "a1 b2", size: 2, copies: 2),
      block("z", on: "a1 b1", size: 2, copies: 2),
      block("w", on: "a1 b2", size: 2, copies: 2),
    ],
    events: [event(10, "wipe", rack: "b")],
    ticks: 50,
    transfer_limit: 1,
    transfer_limits: [("a1", 3), ("b2", 2)],
  }

  stdout = """
       10  b1 loses its data
       10  b2 loses its data
       15  coordinator: copy x from a1 to b1 (1 known copy)
       15  coordinator: copy y from a1 to b2 (1 known copy)
       15  coordinator: copy z from a1 to b2 (1 known copy)
       19  b1 finishes a copy of x
       19  b2 finishes a copy of y
       19  b2 finishes a copy of z
       25  coordinator: done copying x from a1 to b1
       25  coordinator: done copying y from a1 to b2
       25  coordinator: done copying z from a1 to b2
       25  coordinator: copy w from a1 to b1 (1 known copy)
       29  b1 finishes a copy of w
       35  coordinator: done copying w from a1 to b1

    Timeline, with 1 tick to a column
    tick  0         10        20        30        40
    x     ..........111111111...............................
    y     ..........111111111...............................
    z     ..........111111111...............................
    w     ..........1111111111111111111.....................
    . safe   1-9 or + endangered, with that many copies   0 unreachable   X lost

    block  from  safe at  ticks  fewest copies  fewest racks  worst
    x        10       19      9         1 of 2        1 of 2  endangered
    y        10       19      9         1 of 2        1 of 2  endangered
    z        10       19      9         1 of 2        1 of 2  endangered
    w        10       29     19         1 of 2        1 of 2  endangered

    Blocks after 50 ticks: 4 safe, 0 endangered, 0 unreachable, 0 lost.

    """

  with_tool(() => {
    write_file("plans/wipe.json", input.to_json())
    expect run_command("plans/wipe.json --log") == CommandResult { stdout }
  })
}

test "a missing file or a bad option exits with 2" with scenarios {
  with_tool(() => {
    expect run_command("x")
      == CommandResult { exit_code: 2, stderr: "rack-repair: \"x\": no such file or folder\n" }
    expect run_command("example --seed x").exit_code == 2
  })
}

test "a scenario with a mistake is refused" with scenarios {
  input = Sketch { nodes: "a1 b1", blocks: [block("x", on: "")], ticks: 12 }
  expect_refusal(input, "block x needs 3 nodes, but the layout has 2")
}

test "a scenario with several mistakes is refused for just one" with scenarios {
  input = Sketch {
    nodes: "a1 b1",
    blocks: [block("x", on: "a1 phantom", copies: 2)],
    events: [event(99, "wipe", node: "specter")],
    ticks: 10,
    transfer_limits: [("ghost", 1)],
  }

  expect_refusal(input, "transfer_limits names an unknown node, ghost")
}

test "a reader that goes away ends the tool with 141" with scenarios {
  with_tool(() => {
    process = start_command("example")
    process.close_output()
    expect process.wait_for_exit(1m) == 141
  })
}

test "--log tells the story of a run before its results" with scenarios {
  input = Sketch {
    nodes: "a1 b1 b2",
    blocks: [block("x", on: "a1 b1", copies: 2)],
    events: [event(3, "disconnect", node: "b1"), event(50, "reconnect", node: "b1")],
    ticks: 80,
    network: default_network,
  }

  log = [
    "    3  b1 is disconnected",
    "   23  coordinator: b1 is missing",
    "   25  coordinator: copy x from a1 to b2 (1 known copy)",
    "   30  b2 finishes a copy of x",
    "   35  coordinator: done copying x from a1 to b2",
    "   50  b1 is reconnected",
    "   52  coordinator: b1 is back",
    "   65  coordinator: trim x from b1",
    "   66  b1 deletes its copy of x",
  ]

  expect_run(input, "{log.join("\n")}\n\n{results_of(input)}")
}

test "--seed overrides the scenario's, and decides each delay, loss and repeat" with scenarios {
  input = Sketch {
    nodes: "a1 a2 b1 b2",
    blocks: [
      block("x", on: "a1 b1", size: 3, copies: 2),
      block("y", on: "a2 b1", size: 2, copies: 2),
    ],
    events: [event(10, "power_off", node: "b1"), event(90, "power_on", node: "b1")],
    ticks: 180,
    network: Network { min_delay: 1, max_delay: 4, loss_percent: 20, duplicate_percent: 20 },
    seed: 3,
  }

  stdout = """
       10  b1 loses power
       29  coordinator: b1 is missing
       30  coordinator: copy x from a1 to b2 (1 known copy)
       30  coordinator: copy y from a2 to b2 (1 known copy)
       42  b2 finishes a copy of y
       45  coordinator: done copying y from a2 to b2
       46  b2 finishes a copy of x
       49  coordinator: a2 is missing
       50  coordinator: copy y from b2 to a1 (1 known copy)
       55  coordinator: a2 is back
       55  coordinator: done copying x from a1 to b2
       55  coordinator: stop copying y from b2 to a1
       90  b1 gets power
       96  coordinator: b1 is back
      110  coordinator: trim x from b1
      110  coordinator: trim y from b1
      112  b1 deletes its copy of x
      112  b1 deletes its copy of y

    Timeline, with 3 ticks to a column
    tick  0         30        60        90        120       150
    x     ...1111111111111............................................
    y     ...11111111111..............................................
    . safe   1-9 or + endangered, with that many copies   0 unreachable   X lost

    block  from  safe at  ticks  fewest copies  fewest racks  worst
    x        10       46     36         1 of 2        1 of 2  endangered
    y        10       42     32         1 of 2        1 of 2  endangered

    Blocks after 180 ticks: 2 safe, 0 endangered, 0 unreachable, 0 lost.

    """

  expect run_on(input, "--log --seed 7") == CommandResult { stdout }
}
