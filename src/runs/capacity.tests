// Runs in which disks fill up.
import server/scenarios
import ../main { expect_refusal, expect_results, expect_run }
import ../sketch { Sketch, block, event, fixed_delay }

test "a block that fits nowhere doesn't hold up one that fits exactly" with scenarios {
  input = Sketch {
    nodes: "a1 b1 c1 d1",
    blocks: [
      block("big", on: "a1 d1", size: 6, copies: 2),
      block("small", on: "a1 b1 d1", size: 4, copies: 3),
    ],
    events: [event(10, "power_off", rack: "d")],
    ticks: 60,
    capacity: 10,
    capacities: [("b1", 9), ("c1", 4)],
  }

  stdout = """
       10  d1 loses power
       29  coordinator: d1 is missing
       30  coordinator: copy small from a1 to c1 (2 known copies)
       36  c1 finishes a copy of small
       40  coordinator: done copying small from a1 to c1

    Timeline, with 1 tick to a column
    tick   0         10        20        30        40        50
    big    ..........11111111111111111111111111111111111111111111111111
    small  ..........22222222222222222222222222........................
    . safe   1-9 or + endangered, with that many copies   0 unreachable   X lost

    block  from  safe at  ticks  fewest copies  fewest racks  worst
    big      10        -     50         1 of 2        1 of 2  endangered
    small    10       36     26         2 of 3        2 of 2  endangered

    Blocks after 60 ticks: 1 safe, 1 endangered, 0 unreachable, 0 lost.
    Blocks with no room: 1 (big).

    node  capacity  at start  peak  at end
    a1          10        10    10      10
    b1           9         4     4       4
    c1           4         0     4       4
    d1          10        10    10      10

    """

  expect_run(input, stdout, exit_code: 1)
}

test "a copy goes to the most free room, less the transfers that are already planned"
    with scenarios {
  input = Sketch {
    nodes: "a1 b1 b2",
    blocks: [
      block("x", on: "a1", size: 5, copies: 2),
      block("y", on: "a1", size: 4, copies: 2),
      block("z", on: "a1", size: 4, copies: 2),
      block("p", on: "b2", copies: 1),
    ],
    ticks: 40,
    transfer_limit: 3,
    capacities: [("b1", 7), ("b2", 9)],
  }

  stdout = """
        5  coordinator: copy x from a1 to b2 (1 known copy)
        5  coordinator: copy y from a1 to b1 (1 known copy)
       11  b1 finishes a copy of y
       12  b2 finishes a copy of x
       15  coordinator: done copying x from a1 to b2
       15  coordinator: done copying y from a1 to b1

    Timeline, with 1 tick to a column
    tick  0         10        20        30
    x     111111111111............................
    y     11111111111.............................
    z     1111111111111111111111111111111111111111
    . safe   1-9 or + endangered, with that many copies   0 unreachable   X lost

    block  from  safe at  ticks  fewest copies  fewest racks  worst
    x         0       12     12         1 of 2        1 of 2  endangered
    y         0       11     11         1 of 2        1 of 2  endangered
    z         0        -     40         1 of 2        1 of 2  endangered

    Blocks after 40 ticks: 3 safe, 1 endangered, 0 unreachable, 0 lost.
    Blocks with no room: 1 (z).

    node  capacity  at start  peak  at end
    b1           7         0     4       4
    b2           9         1     6       6

    """

  expect_run(input, stdout, exit_code: 1)
}

test "a trim frees the tightest disk, whose room is used once that's reported" with scenarios {
  input = Sketch {
    nodes: "a1 b1 c1",
    blocks: [
      block("x", on: "a1 b1 c1", size: 4, copies: 2),
      block("y", on: "a1", size: 3, copies: 2),
    ],
    ticks: 40,
    capacities: [("a1", 20), ("b1", 6), ("c1", 5)],
  }

  stdout = """
       15  coordinator: trim x from c1
       16  c1 deletes its copy of x
       20  coordinator: copy y from a1 to c1 (1 known copy)
       25  c1 finishes a copy of y
       30  coordinator: done copying y from a1 to c1

    Timeline, with 1 tick to a column
    tick  0         10        20        30
    y     1111111111111111111111111...............
    . safe   1-9 or + endangered, with that many copies   0 unreachable   X lost

    block  from  safe at  ticks  fewest copies  fewest racks  worst
    y         0       25     25         1 of 2        1 of 2  endangered

    Blocks after 40 ticks: 2 safe, 0 endangered, 0 unreachable, 0 lost.

    node  capacity  at start  peak  at end
    a1          20         7     7       7
    b1           6         4     4       4
    c1           5         4     4       3

    """

  expect_run(input, stdout)
}

test "a retiring node keeps a copy that no other rack has room for" with scenarios {
  input = Sketch {
    nodes: "a1 b1 b2 c1",
    blocks: [
      block("x", on: "a1 b1", size: 3, copies: 2),
      block("y", on: "a1 b1", size: 3, copies: 2),
    ],
    events: [event(10, "retire", node: "a1")],
    ticks: 60,
    capacities: [("c1", 5)],
  }

  stdout = """
       10  a1 starts to retire
       10  coordinator: copy x from a1 to c1 (2 known copies)
       10  coordinator: copy y from b1 to b2 (2 known copies)
       15  b2 finishes a copy of y
       15  c1 finishes a copy of x
       20  coordinator: done copying x from a1 to c1
       20  coordinator: done copying y from b1 to b2
       25  coordinator: trim x from a1
       26  a1 deletes its copy of x

    No block was ever endangered.

    Blocks after 60 ticks: 2 safe, 0 endangered, 0 unreachable, 0 lost.
    Retiring node a1 still holds 1 copy.
    Blocks with no room: 1 (y).

    node  capacity  at start  peak  at end
    c1           5         0     3       3

    """

  expect_run(input, stdout)
}

test "a canceled copy is dropped to make room, and later starts again" with scenarios {
  input = Sketch {
    nodes: "a1 b1 c1 d1",
    blocks: [
      block("x", on: "a1", size: 20, copies: 2),
      block("y", on: "b1 d1", size: 20, copies: 2),
    ],
    events: [
      event(0, "disconnect", node: "b1"),
      event(0, "disconnect", node: "d1"),
      event(35, "disconnect", node: "a1"),
      event(60, "reconnect", node: "b1"),
      event(100, "reconnect", node: "a1"),
      event(100, "reconnect", node: "d1"),
    ],
    ticks: 180,
    capacity: 30,
    capacities: [("c1", 25)],
  }

  stdout = """
        0  b1 is disconnected
        0  d1 is disconnected
       20  coordinator: b1 is missing
       20  coordinator: d1 is missing
       20  coordinator: copy x from a1 to c1 (1 known copy)
       35  a1 is disconnected
       51  coordinator: a1 is missing
       55  coordinator: stop copying x from a1 to c1
       60  b1 is reconnected
       62  coordinator: b1 is back
       65  coordinator: copy y from b1 to c1 (1 known copy)
       87  c1 finishes a copy of y
       90  coordinator: done copying y from b1 to c1
      100  a1 is reconnected
      100  d1 is reconnected
      101  coordinator: a1 is back
      104  coordinator: d1 is back
      110  coordinator: trim y from c1
      111  c1 deletes its copy of y
      115  coordinator: copy x from a1 to c1 (1 known copy)
      137  c1 finishes a copy of x
      140  coordinator: done copying x from a1 to c1

    Timeline, with 3 ticks to a column
    tick  0         30        60        90        120       150
    x     1111111111100000000000000000000000111111111111..............
    y     00000000000000000000111111111...............................
    . safe   1-9 or + endangered, with that many copies   0 unreachable   X lost

    block  from  safe at  ticks  fewest copies  fewest racks  worst
    x         0      137    137         0 of 2        0 of 2  unreachable
    y         0       87     87         0 of 2        0 of 2  unreachable

    Blocks after 180 ticks: 2 safe, 0 endangered, 0 unreachable, 0 lost.

    node  capacity  at start  peak  at end
    a1          30        20    20      20
    b1          30        20    20      20
    c1          25         0    20      20
    d1          30        20    20      20

    """

  expect_run(input, stdout)
}

test "a node doesn't begin a copy that was ordered on a stale report of its room" with scenarios {
  input = Sketch {
    nodes: "a1 b1 c1",
    blocks: [block("x", on: "a1", size: 2, copies: 2), block("y", on: "b1", size: 2, copies: 2)],
    events: [event(20, "power_off", node: "a1")],
    ticks: 60,
    capacity: 2,
    missing_after: 6,
    network: fixed_delay(4),
  }

  stdout = """
       10  coordinator: copy x from a1 to c1 (1 known copy)
       20  a1 loses power
       23  c1 finishes a copy of x
       25  coordinator: a1 is missing
       25  coordinator: stop copying x from a1 to c1
       25  coordinator: copy y from b1 to c1 (1 known copy)
       35  coordinator: stop copying y from b1 to c1

    Timeline, with 1 tick to a column
    tick  0         10        20        30        40        50
    x     111111111111111111110001111111111111111111111111111111111111
    y     111111111111111111111111111111111111111111111111111111111111
    . safe   1-9 or + endangered, with that many copies   0 unreachable   X lost

    block  from  safe at  ticks  fewest copies  fewest racks  worst
    x         0        -     60         0 of 2        0 of 2  unreachable
    y         0        -     60         1 of 2        1 of 2  endangered

    Blocks after 60 ticks: 0 safe, 2 endangered, 0 unreachable, 0 lost.
    Blocks with no room: 2 (x, y).

    node  capacity  at start  peak  at end
    a1           2         2     2       2
    b1           2         2     2       2
    c1           2         0     2       2

    """

  expect_run(input, stdout, exit_code: 1)
}

test "the blocks with no room are named in the scenario's order, up to ten" with scenarios {
  (count, names) = each(
    (12, "k12, k11, k10, k9, k8, k7, k6, k5, k4, k3, ..."),
    (10, "k10, k9, k8, k7, k6, k5, k4, k3, k2, k1"),
  )

  input = Sketch {
    nodes: "a1 b1",
    blocks: List.filled_by(count, at => block("k{count - at}", on: "a1", size: 1000, copies: 1)),
    events: [event(0, "retire", node: "a1")],
    ticks: 20,
    capacities: [("a1", 12000), ("b1", 999)],
  }

  stdout = """
    No block was ever endangered.

    Blocks after 20 ticks: {count} safe, 0 endangered, 0 unreachable, 0 lost.
    Retiring node a1 still holds {count} copies.
    Blocks with no room: {count} ({names}).

    node  capacity  at start   peak  at end
    a1       12000     {count}000  {count}000   {count}000
    b1         999         0      0       0

    """

  expect_results(input, stdout)
}

test "a node that starts with more than its capacity is refused by name" with scenarios {
  input = Sketch {
    nodes: "a1 b1 bulky",
    blocks: [
      block("x", on: "a1 bulky", size: 4, copies: 2),
      block("y", on: "bulky", size: 3, copies: 1),
    ],
    ticks: 20,
    capacity: 6,
  }

  expect_refusal(input, "node bulky starts with more than its capacity")
}
