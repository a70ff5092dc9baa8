// These tests run the real main on a simulated machine.
import server/scenarios { CommandResult, run_command, start_command }

const example: [u8] = embed "../examples/rack-outage.json"
const example_output: [u8] = embed "../examples/rack-outage.out"

fn with_tool(scene: fn()) {
  scenarios.run(main, autostart: false, files: [("example", example.utf8_lossy())], scene)
}

// Two nodes in two racks, run for 12 ticks.
fn two_nodes(blocks: Str, events: Str) -> Text {
  racks = `{"name": "a", "nodes": ["a1"]}, {"name": "b", "nodes": ["b1"]}`
  "\{\"racks\": [{racks}], \"blocks\": [{blocks}], \"events\": [{events}], \"ticks\": 12}"
}

const on_both = `{"name": "both", "copies": 2, "on": ["a1", "b1"]}`

test "the example, from a file or standard input" with scenarios {
  with_tool(() => {
    expected = CommandResult { stdout: example_output.utf8_lossy() }
    expect run_command("example") == expected
    expect run_command("", input: example.utf8_lossy()) == expected
    expect run_command("example --seed 1") == expected
    expect run_command("example --seed 2").stdout != expected.stdout
  })
}

test "a quiet run has no chart" with scenarios {
  stdout = """
    No block was ever endangered.

    Blocks after 12 ticks: 1 safe, 0 endangered, 0 unreachable, 0 lost.
    Retiring node a1 still holds 1 copy.

    """

  input = two_nodes(on_both, `{"at": 0, "action": "retire", "rack": "a"}`)
  with_tool(() => {
    expect run_command("", input: input) == CommandResult { stdout }
  })
}

test "a run that ends with unsafe blocks shows each kind, and exits with 1" with scenarios {
  blocks = [
    on_both,
    `{"name": "on-a", "copies": 1, "on": ["a1"]}`,
    `{"name": "nowhere", "copies": 1, "on": []}`,
  ]

  stdout = """
    Timeline, with 1 tick to a column
    tick     0         10
    both     ...111111111
    on-a     ...000000000
    nowhere  XXXXXXXXXXXX
    . safe   1-9 or + endangered, with that many copies   0 unreachable   X lost

    block    from  safe at  ticks  fewest copies  fewest racks  worst
    both        3        -      9         1 of 2        1 of 2  endangered
    on-a        3        -      9         0 of 1        0 of 1  unreachable
    nowhere     0        -     12         0 of 1        0 of 1  lost

    Blocks after 12 ticks: 0 safe, 1 endangered, 1 unreachable, 1 lost.

    """

  input = two_nodes(blocks.join(","), `{"at": 3, "action": "power_off", "node": "a1"}`)
  with_tool(() => {
    expect run_command("", input: input) == CommandResult { exit_code: 1, stdout }
  })
}

test "a column shows the worst of its ticks" with scenarios {
  events = `{"at": 17, "action": "power_off", "node": "a1"}, {"at": 18, "action": "power_on", "node": "a1"}`
  input = two_nodes(on_both, events).replace(`"ticks": 12`, `"ticks": 301`)
  with_tool(() => {
    expect run_command("", input: input).stdout.lines()[2] == "both  ..1{".".repeat(48)}"
  })
}

// The block has three copies in one rack until it's spread out, and is then trimmed to two.
test "a column counts an endangered block's copies from when it was endangered" with scenarios {
  input = """
    \{
      "racks": [\{"name": "a", "nodes": ["a1", "a2", "a3"]}, \{"name": "b", "nodes": ["b1"]}],
      "blocks": [\{"name": "x", "copies": 2, "on": ["a1", "a2", "a3"]}],
      "ticks": 6000
    }
    """

  with_tool(() => {
    expect run_command("", input: input).stdout.lines()[2] == "x     3{".".repeat(59)}"
  })
}

test "a retiring node is summed up from its disk, and not from its last report" with scenarios {
  events = `{"at": 0, "action": "retire", "node": "a1"}, {"at": 11, "action": "wipe", "node": "a1"}`
  with_tool(() => {
    stdout = run_command("", input: two_nodes(on_both, events)).stdout
    expect stdout.lines().last() == "Retiring node a1 is empty."
  })
}

test "bad input exits with 2" with scenarios {
  with_tool(() => {
    expect run_command("x")
      == CommandResult { exit_code: 2, stderr: "rack-repair: \"x\": no such file or folder\n" }
    expect run_command("", input: two_nodes(`{"name": "x", "on": []}`, "")) == CommandResult {
      exit_code: 2,
      stderr: "rack-repair: block x needs 3 nodes, but the layout has 2\n",
    }

    expect run_command("example --seed x").exit_code == 2
  })
}

test "a reader that goes away ends the tool with 141" with scenarios {
  with_tool(() => {
    process = start_command("example")
    process.close_output()
    expect process.wait_for_exit(1m) == 141
  })
}

test "--log tells the story of a run before its results" with scenarios {
  input = """
    \{
      "racks": [\{"name": "a", "nodes": ["a1"]}, \{"name": "b", "nodes": ["b1", "b2"]}],
      "blocks": [\{"name": "x", "copies": 2, "on": ["a1", "b1"]}],
      "events": [
        \{"at": 3, "action": "disconnect", "node": "b1"},
        \{"at": 50, "action": "reconnect", "node": "b1"}
      ],
      "ticks": 80
    }
    """

  log = [
    "    3  b1 is disconnected",
    "   23  coordinator: b1 is missing",
    "   25  coordinator: copy x from a1 to b2 (1 known copy)",
    "   30  b2 finishes a copy of x",
    "   35  coordinator: done copying x from a1 to b2",
    "   50  b1 is reconnected",
    "   52  coordinator: b1 is back",
    "   65  coordinator: trim x from b1",
    "   66  b1 deletes its copy of x",
  ]

  with_tool(() => {
    stdout = "{log.join("\n")}\n\n{run_command("", input: input).stdout}"
    expect run_command("--log", input: input) == CommandResult { stdout }
  })
}
