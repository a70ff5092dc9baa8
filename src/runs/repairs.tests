// Runs that show which repairs start, and when.
import server/scenarios
import ../main { expect_results, expect_run }
import ../sketch { Sketch, block, event }

test "the fewest copies go first, and then the blocks that are short of copies or racks"
    with scenarios {
  input = Sketch {
    nodes: "a1 a2 b1 b2 c1 d1",
    blocks: [
      block("s", on: "a1 b1", copies: 2),
      block("t", on: "a1 a2", copies: 2, racks: 1),
      block("x", on: "b1 c1", copies: 4),
      block("r", on: "b1 b2", copies: 2),
      block("one", on: "a1", copies: 1),
    ],
    events: [event(0, "retire", node: "a1")],
    ticks: 40,
    transfer_limit: 9,
  }

  stdout = """
        0  a1 starts to retire
        5  coordinator: copy one from a1 to d1 (1 known copy)
        5  coordinator: copy r from b1 to d1 (2 known copies)
        5  coordinator: copy x from c1 to d1 (2 known copies)
        5  coordinator: copy x from b1 to a2 (2 known copies)
        5  coordinator: copy t from a1 to d1 (2 known copies)
        5  coordinator: copy s from a1 to d1 (2 known copies)
        8  a2 finishes a copy of x
        8  d1 finishes a copy of one
        8  d1 finishes a copy of r
        8  d1 finishes a copy of x
        8  d1 finishes a copy of t
        8  d1 finishes a copy of s
       15  coordinator: done copying one from a1 to d1
       15  coordinator: done copying r from b1 to d1
       15  coordinator: done copying x from c1 to d1
       15  coordinator: done copying x from b1 to a2
       15  coordinator: done copying t from a1 to d1
       15  coordinator: done copying s from a1 to d1
       25  coordinator: trim s from a1
       25  coordinator: trim t from a1
       25  coordinator: trim r from b1
       25  coordinator: trim one from a1
       26  a1 deletes its copy of s
       26  a1 deletes its copy of t
       26  a1 deletes its copy of one
       26  b1 deletes its copy of r

    Timeline, with 1 tick to a column
    tick  0         10        20        30
    x     22222222................................
    r     22222222................................
    . safe   1-9 or + endangered, with that many copies   0 unreachable   X lost

    block  from  safe at  ticks  fewest copies  fewest racks  worst
    x         0        8      8         2 of 4        2 of 2  endangered
    r         0        8      8         2 of 2        1 of 2  endangered

    Blocks after 40 ticks: 5 safe, 0 endangered, 0 unreachable, 0 lost.
    Retiring node a1 is empty.

    """

  expect_run(input, stdout)
}

test "a real loss doesn't wait while a retiring node is emptied" with scenarios {
  safe = List.filled_by(40, n => block("s{n}", on: "a1 b1", size: 10, copies: 2))
  input = Sketch {
    nodes: "a1 b1 c1 d1",
    blocks: safe + [block("x", on: "b1 c1 d1", copies: 3)],
    events: [event(5, "wipe", node: "d1"), event(10, "retire", node: "a1")],
    ticks: 400,
  }

  stdout = """
    Timeline, with 7 ticks to a column
    tick  0         70        140       210       280       350
    x     22........................................................
    . safe   1-9 or + endangered, with that many copies   0 unreachable   X lost

    block  from  safe at  ticks  fewest copies  fewest racks  worst
    x         5       13      8         2 of 3        2 of 2  endangered

    Blocks after 400 ticks: 41 safe, 0 endangered, 0 unreachable, 0 lost.
    Retiring node a1 is empty.

    """

  expect_results(input, stdout)
}

test "a block that lacks a dark rack is repaired as soon as one of its nodes returns"
    with scenarios {
  input = Sketch {
    nodes: "a1 a2 b1 c1 c2",
    blocks: [block("x", on: "a1 b1 c1", copies: 3, racks: 3)],
    events: [
      event(10, "power_off", node: "c1"),
      event(10, "power_off", node: "c2"),
      event(200, "power_on", node: "c2"),
    ],
    ticks: 240,
  }

  stdout = """
       10  c1 loses power
       10  c2 loses power
       29  coordinator: c1 is missing
       30  coordinator: c2 is missing
       30  coordinator: copy x from a1 to a2 (2 known copies)
       33  a2 finishes a copy of x
       40  coordinator: done copying x from a1 to a2
      200  c2 gets power
      205  coordinator: c2 is back
      205  coordinator: copy x from a1 to c2 (3 known copies)
      208  c2 finishes a copy of x
      210  coordinator: done copying x from a1 to c2
      215  coordinator: trim x from a1
      216  a1 deletes its copy of x

    Timeline, with 4 ticks to a column
    tick  0         40        80        120       160       200
    x     ..22222223333333333333333333333333333333333333333333........
    . safe   1-9 or + endangered, with that many copies   0 unreachable   X lost

    block  from  safe at  ticks  fewest copies  fewest racks  worst
    x        10      208    198         2 of 3        2 of 3  endangered

    Blocks after 240 ticks: 1 safe, 0 endangered, 0 unreachable, 0 lost.

    """

  expect_run(input, stdout)
}

test "a retiring rack is emptied, a copy of each block at a time" with scenarios {
  input = Sketch {
    nodes: "a1 a2 b1 c1",
    blocks: [block("x", on: "a1 b1", copies: 2), block("y", on: "a1 a2", copies: 2, racks: 1)],
    events: [event(10, "retire", rack: "a")],
    ticks: 60,
  }

  stdout = """
       10  a1 starts to retire
       10  a2 starts to retire
       10  coordinator: copy y from a1 to c1 (2 known copies)
       10  coordinator: copy x from b1 to c1 (2 known copies)
       10  coordinator: copy y from a2 to b1 (2 known copies)
       13  b1 finishes a copy of y
       13  c1 finishes a copy of y
       13  c1 finishes a copy of x
       15  coordinator: done copying y from a1 to c1
       15  coordinator: done copying x from b1 to c1
       20  coordinator: done copying y from a2 to b1
       20  coordinator: trim x from a1
       21  a1 deletes its copy of x
       25  coordinator: trim y from a1
       26  a1 deletes its copy of y
       35  coordinator: trim y from a2
       36  a2 deletes its copy of y

    No block was ever endangered.

    Blocks after 60 ticks: 2 safe, 0 endangered, 0 unreachable, 0 lost.
    Retiring node a1 is empty.
    Retiring node a2 is empty.

    """

  expect_run(input, stdout)
}

test "no repair starts until a node that's off from the start is missing" with scenarios {
  input = Sketch {
    nodes: "a1 b1 c1",
    blocks: [block("x", on: "a1", copies: 2)],
    events: [event(0, "power_off", node: "c1")],
    ticks: 60,
    missing_after: 42,
  }

  stdout = """
        0  c1 loses power
       42  coordinator: c1 is missing
       45  coordinator: copy x from a1 to b1 (1 known copy)
       48  b1 finishes a copy of x
       55  coordinator: done copying x from a1 to b1

    Timeline, with 1 tick to a column
    tick  0         10        20        30        40        50
    x     111111111111111111111111111111111111111111111111............
    . safe   1-9 or + endangered, with that many copies   0 unreachable   X lost

    block  from  safe at  ticks  fewest copies  fewest racks  worst
    x         0       48     48         1 of 2        1 of 2  endangered

    Blocks after 60 ticks: 1 safe, 0 endangered, 0 unreachable, 0 lost.

    """

  expect_run(input, stdout)
}
