// What the command prints at the end of a run: the chart, the periods of danger and the summary.
import server/scenarios
import ../main { expect_results, expect_run, results_of }
import ../sketch { Sketch, block, default_network, event, fixed_delay }

test "a run in which no block is endangered has no chart" with scenarios {
  input = Sketch {
    nodes: "a1 b1",
    blocks: [block("both", on: "a1 b1", copies: 2)],
    events: [event(0, "retire", rack: "a")],
    ticks: 12,
    network: default_network,
  }

  stdout = """
    No block was ever endangered.

    Blocks after 12 ticks: 1 safe, 0 endangered, 0 unreachable, 0 lost.
    Retiring node a1 still holds 1 copy.

    """

  expect_results(input, stdout)
}

test "a run that ends with unsafe blocks shows each kind, and exits with 1" with scenarios {
  input = Sketch {
    nodes: "a1 b1",
    blocks: [
      block("both", on: "a1 b1", copies: 2),
      block("on-a", on: "a1", copies: 1),
      block("nowhere", on: "", copies: 1),
    ],
    events: [event(3, "power_off", node: "a1")],
    ticks: 12,
    network: default_network,
  }

  stdout = """
    Timeline, with 1 tick to a column
    tick     0         10
    both     ...111111111
    on-a     ...000000000
    nowhere  XXXXXXXXXXXX
    . safe   1-9 or + endangered, with that many copies   0 unreachable   X lost

    block    from  safe at  ticks  fewest copies  fewest racks  worst
    both        3        -      9         1 of 2        1 of 2  endangered
    on-a        3        -      9         0 of 1        0 of 1  unreachable
    nowhere     0        -     12         0 of 1        0 of 1  lost

    Blocks after 12 ticks: 0 safe, 1 endangered, 1 unreachable, 1 lost.

    """

  expect_results(input, stdout, exit_code: 1)
}

test "a column shows the worst of its ticks" with scenarios {
  input = Sketch {
    nodes: "a1 b1",
    blocks: [block("both", on: "a1 b1", copies: 2)],
    events: [event(17, "power_off", node: "a1"), event(18, "power_on", node: "a1")],
    ticks: 301,
    network: default_network,
  }

  expect results_of(input).lines()[2] == "both  ..1{".".repeat(48)}"
}

// The block has three copies in one rack until it's spread out, and is then trimmed to two.
test "a column counts an endangered block's copies from when it was endangered" with scenarios {
  input = Sketch {
    nodes: "a1 a2 a3 b1",
    blocks: [block("x", on: "a1 a2 a3", copies: 2)],
    ticks: 6000,
    network: default_network,
  }

  expect results_of(input).lines()[2] == "x     3{".".repeat(59)}"
}

test "the chart has + for an endangered block with over nine copies" with scenarios {
  input = Sketch {
    nodes: "a1 a2 a3 a4 a5 a6 b1 b2 b3 b4 b5 b6",
    blocks: [block("x", on: "a1 a2 a3 a4 a5 a6 b1 b2 b3 b4 b5 b6", copies: 12)],
    events: [
      event(2, "disconnect", node: "a1"),
      event(4, "disconnect", node: "a2"),
      event(6, "disconnect", node: "a3"),
      event(9, "reconnect", rack: "a"),
    ],
    ticks: 12,
  }

  stdout = """
    Timeline, with 1 tick to a column
    tick  0         10
    x     ..++++999...
    . safe   1-9 or + endangered, with that many copies   0 unreachable   X lost

    block  from  safe at  ticks  fewest copies  fewest racks  worst
    x         2        9      7        9 of 12        2 of 2  endangered

    Blocks after 12 ticks: 1 safe, 0 endangered, 0 unreachable, 0 lost.

    """

  expect_results(input, stdout)
}

test "a lost block comes back if its last chunk was on its way" with scenarios {
  input = Sketch {
    nodes: "a1 b1",
    blocks: [block("x", on: "a1", copies: 2)],
    events: [event(10, "wipe", node: "a1")],
    ticks: 60,
    network: fixed_delay(2),
  }

  stdout = """
        5  coordinator: copy x from a1 to b1 (1 known copy)
       10  a1 loses its data
       11  b1 finishes a copy of x
       15  coordinator: done copying x from a1 to b1
       15  coordinator: copy x from b1 to a1 (1 known copy)
       21  a1 finishes a copy of x
       30  coordinator: done copying x from b1 to a1

    Timeline, with 1 tick to a column
    tick  0         10        20        30        40        50
    x     1111111111X1111111111.......................................
    . safe   1-9 or + endangered, with that many copies   0 unreachable   X lost

    block  from  safe at  ticks  fewest copies  fewest racks  worst
    x         0       21     21         0 of 2        0 of 2  lost

    Blocks after 60 ticks: 1 safe, 0 endangered, 0 unreachable, 0 lost.

    """

  expect_run(input, stdout)
}

test "a retiring node is summed up from its disk, and not from its last report" with scenarios {
  input = Sketch {
    nodes: "a1 b1",
    blocks: [block("both", on: "a1 b1", copies: 2)],
    events: [event(0, "retire", node: "a1"), event(11, "wipe", node: "a1")],
    ticks: 12,
    network: default_network,
  }

  expect results_of(input).lines().last() == "Retiring node a1 is empty."
}
