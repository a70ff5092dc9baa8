// Runs the real main on a simulated machine. These are the tests of the command line, and the
// helpers for those in runs/, which has a file of whole runs for each subject.
import server/scenarios { CommandResult, run_command, start_command }
import ./sketch { Sketch, block, default_network, event }

const example: [u8] = embed "../examples/rack-outage.json"
const example_output: [u8] = embed "../examples/rack-outage.out"

fn with_tool(scene: fn()) {
  scenarios.run(main, autostart: false, files: [("example", example.utf8_lossy())], scene)
}

fn run_on(input: Sketch, arguments: Str = "") -> CommandResult {
  var outcome = CommandResult {}
  with_tool(() => outcome = run_command(arguments, input: input.to_json()))
  outcome
}

pub fn results_of(input: Sketch) -> Text { run_on(input).stdout }

pub fn expect_results(input: Sketch, stdout: Str, exit_code: u8 = 0) {
  expect run_on(input) == CommandResult { exit_code, stdout }
}

// The same with --log, so `stdout` has the log and then the results.
pub fn expect_run(input: Sketch, stdout: Str, exit_code: u8 = 0) {
  expect run_on(input, "--log") == CommandResult { exit_code, stdout }
}

pub fn expect_refusal(input: Sketch, message: Str) {
  expect run_on(input) == CommandResult { exit_code: 2, stderr: "rack-repair: {message}\n" }
}

test "the example, from a file or standard input" with scenarios {
  with_tool(() => {
    expected = CommandResult { stdout: example_output.utf8_lossy() }
    expect run_command("example") == expected
    expect run_command("", input: example.utf8_lossy()) == expected
    expect run_command("example --seed 1") == expected
    expect run_command("example --seed 2").stdout != expected.stdout
  })
}

test "a missing file or a bad option exits with 2" with scenarios {
  with_tool(() => {
    expect run_command("x")
      == CommandResult { exit_code: 2, stderr: "rack-repair: \"x\": no such file or folder\n" }
    expect run_command("example --seed x").exit_code == 2
  })
}

test "a scenario with a mistake is refused" with scenarios {
  input = Sketch { nodes: "a1 b1", blocks: [block("x", on: "")], ticks: 12 }
  expect_refusal(input, "block x needs 3 nodes, but the layout has 2")
}

test "a reader that goes away ends the tool with 141" with scenarios {
  with_tool(() => {
    process = start_command("example")
    process.close_output()
    expect process.wait_for_exit(1m) == 141
  })
}

test "--log tells the story of a run before its results" with scenarios {
  input = Sketch {
    nodes: "a1 b1 b2",
    blocks: [block("x", on: "a1 b1", copies: 2)],
    events: [event(3, "disconnect", node: "b1"), event(50, "reconnect", node: "b1")],
    ticks: 80,
    network: default_network,
  }

  log = [
    "    3  b1 is disconnected",
    "   23  coordinator: b1 is missing",
    "   25  coordinator: copy x from a1 to b2 (1 known copy)",
    "   30  b2 finishes a copy of x",
    "   35  coordinator: done copying x from a1 to b2",
    "   50  b1 is reconnected",
    "   52  coordinator: b1 is back",
    "   65  coordinator: trim x from b1",
    "   66  b1 deletes its copy of x",
  ]

  expect_run(input, "{log.join("\n")}\n\n{results_of(input)}")
}

fn expect_log(input: Str, stdout: Str, exit_code: u8 = 0) {
  with_tool(() => {
    expect run_command("--log", input: input) == CommandResult { exit_code, stdout }
  })
}

test "a real loss doesn't wait while a retiring node is emptied" with scenarios {
  safe = List.filled_by(40, n => {
    "\{\"name\": \"s{n}\", \"size\": 10, \"copies\": 2, \"on\": [\"a1\", \"b1\"]}"
  })

  input = """
    \{
      "racks": [
        \{"name": "a", "nodes": ["a1"]},
        \{"name": "b", "nodes": ["b1"]},
        \{"name": "c", "nodes": ["c1"]},
        \{"name": "d", "nodes": ["d1"]}
      ],
      "blocks": [{safe.join(", ")}, \{"name": "x", "size": 1, "copies": 3, "on": ["b1", "c1", "d1"]}],
      "events": [
        \{"at": 5, "action": "wipe", "node": "d1"},
        \{"at": 10, "action": "retire", "node": "a1"}
      ],
      "ticks": 400,
      "network": \{"min_delay": 1, "max_delay": 1}
    }
    """

  stdout = """
    Timeline, with 7 ticks to a column
    tick  0         70        140       210       280       350
    x     22........................................................
    . safe   1-9 or + endangered, with that many copies   0 unreachable   X lost

    block  from  safe at  ticks  fewest copies  fewest racks  worst
    x         5       13      8         2 of 3        2 of 2  endangered

    Blocks after 400 ticks: 41 safe, 0 endangered, 0 unreachable, 0 lost.
    Retiring node a1 is empty.

    """

  with_tool(() => {
    expect run_command("", input: input) == CommandResult { stdout }
  })
}

test "the fewest copies go first, and then the blocks that are short of copies or racks"
    with scenarios {
  input = """
    \{
      "racks": [
        \{"name": "a", "nodes": ["a1", "a2"]},
        \{"name": "b", "nodes": ["b1", "b2"]},
        \{"name": "c", "nodes": ["c1"]},
        \{"name": "d", "nodes": ["d1"]}
      ],
      "blocks": [
        \{"name": "s", "size": 1, "copies": 2, "on": ["a1", "b1"]},
        \{"name": "t", "size": 1, "copies": 2, "on": ["a1", "a2"], "racks": 1},
        \{"name": "x", "size": 1, "copies": 4, "on": ["b1", "c1"]},
        \{"name": "r", "size": 1, "copies": 2, "on": ["b1", "b2"]},
        \{"name": "one", "size": 1, "copies": 1, "on": ["a1"]}
      ],
      "events": [\{"at": 0, "action": "retire", "node": "a1"}],
      "ticks": 40,
      "network": \{"min_delay": 1, "max_delay": 1},
      "transfer_limit": 9
    }
    """

  stdout = """
        0  a1 starts to retire
        5  coordinator: copy one from a1 to d1 (1 known copy)
        5  coordinator: copy r from b1 to d1 (2 known copies)
        5  coordinator: copy x from c1 to d1 (2 known copies)
        5  coordinator: copy x from b1 to a2 (2 known copies)
        5  coordinator: copy t from a1 to d1 (2 known copies)
        5  coordinator: copy s from a1 to d1 (2 known copies)
        8  a2 finishes a copy of x
        8  d1 finishes a copy of one
        8  d1 finishes a copy of r
        8  d1 finishes a copy of x
        8  d1 finishes a copy of t
        8  d1 finishes a copy of s
       15  coordinator: done copying one from a1 to d1
       15  coordinator: done copying r from b1 to d1
       15  coordinator: done copying x from c1 to d1
       15  coordinator: done copying x from b1 to a2
       15  coordinator: done copying t from a1 to d1
       15  coordinator: done copying s from a1 to d1
       25  coordinator: trim s from a1
       25  coordinator: trim t from a1
       25  coordinator: trim r from b1
       25  coordinator: trim one from a1
       26  a1 deletes its copy of s
       26  a1 deletes its copy of t
       26  a1 deletes its copy of one
       26  b1 deletes its copy of r

    Timeline, with 1 tick to a column
    tick  0         10        20        30
    x     22222222................................
    r     22222222................................
    . safe   1-9 or + endangered, with that many copies   0 unreachable   X lost

    block  from  safe at  ticks  fewest copies  fewest racks  worst
    x         0        8      8         2 of 4        2 of 2  endangered
    r         0        8      8         2 of 2        1 of 2  endangered

    Blocks after 40 ticks: 5 safe, 0 endangered, 0 unreachable, 0 lost.
    Retiring node a1 is empty.

    """

  expect_log(input, stdout)
}

test "a block that lacks a dark rack is repaired as soon as one of its nodes returns"
    with scenarios {
  input = """
    \{
      "racks": [
        \{"name": "a", "nodes": ["a1", "a2"]},
        \{"name": "b", "nodes": ["b1"]},
        \{"name": "c", "nodes": ["c1", "c2"]}
      ],
      "blocks": [\{"name": "x", "size": 1, "copies": 3, "on": ["a1", "b1", "c1"], "racks": 3}],
      "events": [
        \{"at": 10, "action": "power_off", "node": "c1"},
        \{"at": 10, "action": "power_off", "node": "c2"},
        \{"at": 200, "action": "power_on", "node": "c2"}
      ],
      "ticks": 240,
      "network": \{"min_delay": 1, "max_delay": 1}
    }
    """

  stdout = """
       10  c1 loses power
       10  c2 loses power
       29  coordinator: c1 is missing
       30  coordinator: c2 is missing
       30  coordinator: copy x from a1 to a2 (2 known copies)
       33  a2 finishes a copy of x
       40  coordinator: done copying x from a1 to a2
      200  c2 gets power
      205  coordinator: c2 is back
      205  coordinator: copy x from a1 to c2 (3 known copies)
      208  c2 finishes a copy of x
      210  coordinator: done copying x from a1 to c2
      215  coordinator: trim x from a1
      216  a1 deletes its copy of x

    Timeline, with 4 ticks to a column
    tick  0         40        80        120       160       200
    x     ..22222223333333333333333333333333333333333333333333........
    . safe   1-9 or + endangered, with that many copies   0 unreachable   X lost

    block  from  safe at  ticks  fewest copies  fewest racks  worst
    x        10      208    198         2 of 3        2 of 3  endangered

    Blocks after 240 ticks: 1 safe, 0 endangered, 0 unreachable, 0 lost.

    """

  expect_log(input, stdout)
}
