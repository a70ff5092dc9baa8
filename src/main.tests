// These tests run the real main on a simulated machine.
import server/scenarios { CommandResult, run_command, start_command }

const example: [u8] = embed "../examples/rack-outage.json"
const example_output: [u8] = embed "../examples/rack-outage.out"

fn with_tool(scene: fn()) {
  scenarios.run(main, autostart: false, files: [("example", example.utf8_lossy())], scene)
}

// Two nodes in two racks, run for 12 ticks.
fn two_nodes(blocks: Str, events: Str) -> Text {
  racks = `{"name": "a", "nodes": ["a1"]}, {"name": "b", "nodes": ["b1"]}`
  "\{\"racks\": [{racks}], \"blocks\": [{blocks}], \"events\": [{events}], \"ticks\": 12}"
}

const on_both = `{"name": "both", "copies": 2, "on": ["a1", "b1"]}`

test "the example, from a file or standard input" with scenarios {
  with_tool(() => {
    expected = CommandResult { stdout: example_output.utf8_lossy() }
    expect run_command("example") == expected
    expect run_command("", input: example.utf8_lossy()) == expected
    expect run_command("example --seed 1") == expected
    expect run_command("example --seed 2").stdout != expected.stdout
  })
}

test "a quiet run has no chart" with scenarios {
  stdout = """
    No block was ever endangered.

    Blocks after 12 ticks: 1 safe, 0 endangered, 0 unreachable, 0 lost.
    Retiring node a1 still holds 1 copy.

    """

  input = two_nodes(on_both, `{"at": 0, "action": "retire", "rack": "a"}`)
  with_tool(() => {
    expect run_command("", input: input) == CommandResult { stdout }
  })
}

test "a run that ends with unsafe blocks shows each kind, and exits with 1" with scenarios {
  blocks = [
    on_both,
    `{"name": "on-a", "copies": 1, "on": ["a1"]}`,
    `{"name": "nowhere", "copies": 1, "on": []}`,
  ]

  stdout = """
    Timeline, with 1 tick to a column
    tick     0         10
    both     ...111111111
    on-a     ...000000000
    nowhere  XXXXXXXXXXXX
    . safe   1-9 or + endangered, with that many copies   0 unreachable   X lost

    block    from  safe at  ticks  fewest copies  fewest racks  worst
    both        3        -      9         1 of 2        1 of 2  endangered
    on-a        3        -      9         0 of 1        0 of 1  unreachable
    nowhere     0        -     12         0 of 1        0 of 1  lost

    Blocks after 12 ticks: 0 safe, 1 endangered, 1 unreachable, 1 lost.

    """

  input = two_nodes(blocks.join(","), `{"at": 3, "action": "power_off", "node": "a1"}`)
  with_tool(() => {
    expect run_command("", input: input) == CommandResult { exit_code: 1, stdout }
  })
}

test "a column shows the worst of its ticks" with scenarios {
  events = `{"at": 17, "action": "power_off", "node": "a1"}, {"at": 18, "action": "power_on", "node": "a1"}`
  input = two_nodes(on_both, events).replace(`"ticks": 12`, `"ticks": 301`)
  with_tool(() => {
    expect run_command("", input: input).stdout.lines()[2] == "both  ..1{".".repeat(48)}"
  })
}

// The block has three copies in one rack until it's spread out, and is then trimmed to two.
test "a column counts an endangered block's copies from when it was endangered" with scenarios {
  input = """
    \{
      "racks": [\{"name": "a", "nodes": ["a1", "a2", "a3"]}, \{"name": "b", "nodes": ["b1"]}],
      "blocks": [\{"name": "x", "copies": 2, "on": ["a1", "a2", "a3"]}],
      "ticks": 6000
    }
    """

  with_tool(() => {
    expect run_command("", input: input).stdout.lines()[2] == "x     3{".".repeat(59)}"
  })
}

test "a retiring node is summed up from its disk, and not from its last report" with scenarios {
  events = `{"at": 0, "action": "retire", "node": "a1"}, {"at": 11, "action": "wipe", "node": "a1"}`
  with_tool(() => {
    stdout = run_command("", input: two_nodes(on_both, events)).stdout
    expect stdout.lines().last() == "Retiring node a1 is empty."
  })
}

test "bad input exits with 2" with scenarios {
  with_tool(() => {
    expect run_command("x")
      == CommandResult { exit_code: 2, stderr: "rack-repair: \"x\": no such file or folder\n" }
    expect run_command("", input: two_nodes(`{"name": "x", "on": []}`, "")) == CommandResult {
      exit_code: 2,
      stderr: "rack-repair: block x needs 3 nodes, but the layout has 2\n",
    }

    expect run_command("example --seed x").exit_code == 2
  })
}

test "a reader that goes away ends the tool with 141" with scenarios {
  with_tool(() => {
    process = start_command("example")
    process.close_output()
    expect process.wait_for_exit(1m) == 141
  })
}

test "--log tells the story of a run before its results" with scenarios {
  input = """
    \{
      "racks": [\{"name": "a", "nodes": ["a1"]}, \{"name": "b", "nodes": ["b1", "b2"]}],
      "blocks": [\{"name": "x", "copies": 2, "on": ["a1", "b1"]}],
      "events": [
        \{"at": 3, "action": "disconnect", "node": "b1"},
        \{"at": 50, "action": "reconnect", "node": "b1"}
      ],
      "ticks": 80
    }
    """

  log = [
    "    3  b1 is disconnected",
    "   23  coordinator: b1 is missing",
    "   25  coordinator: copy x from a1 to b2 (1 known copy)",
    "   30  b2 finishes a copy of x",
    "   35  coordinator: done copying x from a1 to b2",
    "   50  b1 is reconnected",
    "   52  coordinator: b1 is back",
    "   65  coordinator: trim x from b1",
    "   66  b1 deletes its copy of x",
  ]

  with_tool(() => {
    stdout = "{log.join("\n")}\n\n{run_command("", input: input).stdout}"
    expect run_command("--log", input: input) == CommandResult { stdout }
  })
}

// Each node has a rack of its own, and block x needs two copies. A message takes one tick, and a
// node is missing only after 200.
fn slow_to_miss(
  nodes: [Str],
  on: [Str],
  events: [(Int, Str, Str)],
  ticks: Int,
  report_every: Int = 5,
) -> Text {
  racks = nodes.map(node => "\{\"name\": \"{node.first_bytes(1)}\", \"nodes\": [\"{node}\"]}")
  holders = on.map(node => "\"{node}\"")
  entries = events.map(((at, action, node)) => {
    "\{\"at\": {at}, \"action\": \"{action}\", \"node\": \"{node}\"}"
  })

  """
    \{
      "racks": [{racks.join(", ")}],
      "blocks": [\{"name": "x", "copies": 2, "on": [{holders.join(", ")}]}],
      "events": [{entries.join(", ")}],
      "ticks": {ticks},
      "report_every": {report_every},
      "missing_after": 200,
      "network": \{"min_delay": 1, "max_delay": 1}
    }
    """
}

fn expect_log(input: Str, stdout: Str, exit_code: u8 = 0) {
  with_tool(() => {
    expect run_command("--log", input: input) == CommandResult { exit_code, stdout }
  })
}

test "a trim doesn't rely on a node that has gone quiet" with scenarios {
  events = [(4, "power_off", "b1"), (15, "power_off", "c1"), (150, "power_on", "b1")]
  input = slow_to_miss(["a1", "b1", "c1"], ["a1", "b1", "c1"], events, 300)
  stdout = """
        4  b1 loses power
       15  c1 loses power
      150  b1 gets power
      213  coordinator: c1 is missing

    Timeline, with 5 ticks to a column
    tick  0         50        100       150       200       250
    x     ...111111111111111111111111111..............................
    . safe   1-9 or + endangered, with that many copies   0 unreachable   X lost

    block  from  safe at  ticks  fewest copies  fewest racks  worst
    x        15      150    135         1 of 2        1 of 2  endangered

    Blocks after 300 ticks: 1 safe, 0 endangered, 0 unreachable, 0 lost.

    """

  expect_log(input, stdout)
}

test "a quiet node's next report lets the trim go ahead, with no fresh notice" with scenarios {
  events = [
    (4, "power_off", "b1"),
    (15, "power_off", "c1"),
    (150, "power_on", "b1"),
    (180, "power_on", "c1"),
  ]
  input = slow_to_miss(["a1", "b1", "c1"], ["a1", "b1", "c1"], events, 300)
  stdout = """
        4  b1 loses power
       15  c1 loses power
      150  b1 gets power
      180  c1 gets power
      185  coordinator: trim x from a1
      186  a1 deletes its copy of x

    Timeline, with 5 ticks to a column
    tick  0         50        100       150       200       250
    x     ...111111111111111111111111111..............................
    . safe   1-9 or + endangered, with that many copies   0 unreachable   X lost

    block  from  safe at  ticks  fewest copies  fewest racks  worst
    x        15      150    135         1 of 2        1 of 2  endangered

    Blocks after 300 ticks: 1 safe, 0 endangered, 0 unreachable, 0 lost.

    """

  expect_log(input, stdout)
}

test "a node isn't quiet 19 ticks after its report arrived" with scenarios {
  events = [
    (0, "retire", "a1"),
    (4, "disconnect", "b1"),
    (15, "disconnect", "c1"),
    (25, "reconnect", "b1"),
  ]
  input = slow_to_miss(["c1", "a1", "b1"], ["a1", "b1", "c1"], events, 60)
  stdout = """
        0  a1 starts to retire
        4  b1 is disconnected
       15  c1 is disconnected
       25  b1 is reconnected
       30  coordinator: trim x from a1
       31  a1 deletes its copy of x

    Timeline, with 1 tick to a column
    tick  0         10        20        30        40        50
    x     ...............1111111111......11111111111111111111111111111
    . safe   1-9 or + endangered, with that many copies   0 unreachable   X lost

    block  from  safe at  ticks  fewest copies  fewest racks  worst
    x        15       25     10         1 of 2        1 of 2  endangered
    x        31        -     29         1 of 2        1 of 2  endangered

    Blocks after 60 ticks: 0 safe, 1 endangered, 0 unreachable, 0 lost.
    Retiring node a1 is empty.

    """

  expect_log(input, stdout, exit_code: 1)
}

test "a node is quiet 20 ticks after its report arrived, and no repair starts for its copy"
    with scenarios {
  events = [(4, "disconnect", "b1"), (15, "disconnect", "e1"), (29, "reconnect", "b1")]
  input = slow_to_miss(["a1", "b1", "c1", "d1", "e1"], ["a1", "b1", "e1"], events, 60)
  stdout = """
        4  b1 is disconnected
       15  e1 is disconnected
       29  b1 is reconnected

    Timeline, with 1 tick to a column
    tick  0         10        20        30        40        50
    x     ...............11111111111111...............................
    . safe   1-9 or + endangered, with that many copies   0 unreachable   X lost

    block  from  safe at  ticks  fewest copies  fewest racks  worst
    x        15       29     14         1 of 2        1 of 2  endangered

    Blocks after 60 ticks: 1 safe, 0 endangered, 0 unreachable, 0 lost.

    """

  expect_log(input, stdout)
}

test "a node goes quiet sooner when reports are more frequent" with scenarios {
  events = [
    (2, "disconnect", "b1"),
    (6, "disconnect", "c1"),
    (13, "reconnect", "b1"),
    (30, "reconnect", "c1"),
  ]
  input = slow_to_miss(["a1", "b1", "c1"], ["a1", "b1", "c1"], events, 60, report_every: 2)
  stdout = """
        2  b1 is disconnected
        6  c1 is disconnected
       13  b1 is reconnected
       30  c1 is reconnected
       32  coordinator: trim x from a1
       33  a1 deletes its copy of x

    Timeline, with 1 tick to a column
    tick  0         10        20        30        40        50
    x     ......1111111...............................................
    . safe   1-9 or + endangered, with that many copies   0 unreachable   X lost

    block  from  safe at  ticks  fewest copies  fewest racks  worst
    x         6       13      7         1 of 2        1 of 2  endangered

    Blocks after 60 ticks: 1 safe, 0 endangered, 0 unreachable, 0 lost.

    """

  expect_log(input, stdout)
}

test "a trim goes ahead without a quiet node once enough others are confirmed" with scenarios {
  events = [
    (4, "power_off", "b1"),
    (4, "power_off", "d1"),
    (15, "power_off", "c1"),
    (100, "power_on", "b1"),
    (120, "power_on", "d1"),
  ]
  input = slow_to_miss(["a1", "b1", "c1", "d1"], ["a1", "b1", "c1", "d1"], events, 180)
  stdout = """
        4  b1 loses power
        4  d1 loses power
       15  c1 loses power
      100  b1 gets power
      120  d1 gets power
      125  coordinator: trim x from a1
      126  a1 deletes its copy of x

    Timeline, with 3 ticks to a column
    tick  0         30        60        90        120       150
    x     .....11111111111111111111111111111..........................
    . safe   1-9 or + endangered, with that many copies   0 unreachable   X lost

    block  from  safe at  ticks  fewest copies  fewest racks  worst
    x        15      100     85         1 of 2        1 of 2  endangered

    Blocks after 180 ticks: 1 safe, 0 endangered, 0 unreachable, 0 lost.

    """

  expect_log(input, stdout)
}

test "a retiring node isn't emptied on the word of a quiet one" with scenarios {
  events = [
    (0, "retire", "a1"),
    (4, "power_off", "b1"),
    (15, "power_off", "c1"),
    (100, "power_on", "b1"),
  ]
  input = slow_to_miss(["a1", "b1", "c1"], ["a1", "b1", "c1"], events, 180)
  stdout = """
        0  a1 starts to retire
        4  b1 loses power
       15  c1 loses power
      100  b1 gets power

    Timeline, with 3 ticks to a column
    tick  0         30        60        90        120       150
    x     .....11111111111111111111111111111..........................
    . safe   1-9 or + endangered, with that many copies   0 unreachable   X lost

    block  from  safe at  ticks  fewest copies  fewest racks  worst
    x        15      100     85         1 of 2        1 of 2  endangered

    Blocks after 180 ticks: 1 safe, 0 endangered, 0 unreachable, 0 lost.
    Retiring node a1 still holds 1 copy.

    """

  expect_log(input, stdout)
}

test "the copy that's trimmed may be on a quiet node" with scenarios {
  events = [(4, "power_off", "b1"), (15, "power_off", "a1"), (100, "power_on", "b1")]
  input = slow_to_miss(["a1", "b1", "c1"], ["a1", "b1", "c1"], events, 180)
  stdout = """
        4  b1 loses power
       15  a1 loses power
      100  b1 gets power
      105  coordinator: trim x from a1

    Timeline, with 3 ticks to a column
    tick  0         30        60        90        120       150
    x     .....11111111111111111111111111111..........................
    . safe   1-9 or + endangered, with that many copies   0 unreachable   X lost

    block  from  safe at  ticks  fewest copies  fewest racks  worst
    x        15      100     85         1 of 2        1 of 2  endangered

    Blocks after 180 ticks: 1 safe, 0 endangered, 0 unreachable, 0 lost.

    """

  expect_log(input, stdout)
}

test "the blocks with no room are named in the scenario's order, up to ten" with scenarios {
  (count, names) = each(
    (12, "k12, k11, k10, k9, k8, k7, k6, k5, k4, k3, ..."),
    (10, "k10, k9, k8, k7, k6, k5, k4, k3, k2, k1"),
  )
  blocks = List.filled_by(
    count,
    at => "\{\"name\": \"k{count - at}\", \"on\": [\"a1\"], \"size\": 1000, \"copies\": 1}",
  )
  input = """
    \{
      "racks": [\{"name": "a", "nodes": ["a1"]}, \{"name": "b", "nodes": ["b1"]}],
      "blocks": [{blocks.join(", ")}],
      "events": [\{"at": 0, "action": "retire", "node": "a1"}],
      "ticks": 20,
      "capacities": \{"a1": 12000, "b1": 999},
      "network": \{"min_delay": 1, "max_delay": 1}
    }
    """

  stdout = """
    No block was ever endangered.

    Blocks after 20 ticks: {count} safe, 0 endangered, 0 unreachable, 0 lost.
    Retiring node a1 still holds {count} copies.
    Blocks with no room: {count} ({names}).

    node  capacity  at start   peak  at end
    a1       12000     {count}000  {count}000   {count}000
    b1         999         0      0       0

    """

  with_tool(() => {
    expect run_command("", input: input) == CommandResult { stdout }
  })
}
