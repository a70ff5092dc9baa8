// Runs in which disks are resized, and scenarios that are refused for a resize.
import server/scenarios
import ../main { expect_refusal, expect_run }
import ../sketch { Sketch, block, default_network, event }

test "a disk that grows takes the one stuck block that now fits" with scenarios {
  input = Sketch {
    nodes: "a1 b1",
    blocks: [block("x", on: "a1", size: 3, copies: 2), block("y", on: "a1", size: 3, copies: 2)],
    events: [event(17, "resize", node: "b1", capacity: 3)],
    ticks: 50,
    capacities: [("b1", 2)],
  }

  stdout = """
       17  b1 is resized to 3
       25  coordinator: copy x from a1 to b1 (1 known copy)
       30  b1 finishes a copy of x
       35  coordinator: done copying x from a1 to b1

    Timeline, with 1 tick to a column
    tick  0         10        20        30        40
    x     111111111111111111111111111111....................
    y     11111111111111111111111111111111111111111111111111
    . safe   1-9 or + endangered, with that many copies   0 unreachable   X lost

    block  from  safe at  ticks  fewest copies  fewest racks  worst
    x         0       30     30         1 of 2        1 of 2  endangered
    y         0        -     50         1 of 2        1 of 2  endangered

    Blocks after 50 ticks: 1 safe, 1 endangered, 0 unreachable, 0 lost.
    Blocks with no room: 1 (y).

    node  capacity  at start  peak  at end
    b1           3         0     3       3

    """

  expect_run(input, stdout, exit_code: 1)
}

test "a disk that has shrunk is no longer the one with the most free room" with scenarios {
  input = Sketch {
    nodes: "a1 b1 c1 c2",
    blocks: [block("x", on: "a1 b1", size: 2, copies: 2)],
    events: [event(3, "power_off", node: "b1"), event(10, "resize", node: "c1", capacity: 5)],
    ticks: 45,
    capacities: [("c1", 9), ("c2", 6)],
  }

  stdout = """
        3  b1 loses power
       10  c1 is resized to 5
       22  coordinator: b1 is missing
       25  coordinator: copy x from a1 to c2 (1 known copy)
       29  c2 finishes a copy of x
       35  coordinator: done copying x from a1 to c2

    Timeline, with 1 tick to a column
    tick  0         10        20        30        40
    x     ...11111111111111111111111111................
    . safe   1-9 or + endangered, with that many copies   0 unreachable   X lost

    block  from  safe at  ticks  fewest copies  fewest racks  worst
    x         3       29     26         1 of 2        1 of 2  endangered

    Blocks after 45 ticks: 1 safe, 0 endangered, 0 unreachable, 0 lost.

    node  capacity  at start  peak  at end
    c1           5         0     0       0
    c2           6         0     2       2

    """

  expect_run(input, stdout)
}

test "a disk can shrink below its peak, once it's been trimmed" with scenarios {
  input = Sketch {
    nodes: "a1 b1 c1",
    blocks: [block("x", on: "a1 b1 c1", size: 4, copies: 2)],
    events: [event(30, "resize", node: "c1", capacity: 2)],
    ticks: 40,
    capacities: [("c1", 5)],
  }

  stdout = """
       15  coordinator: trim x from c1
       16  c1 deletes its copy of x
       30  c1 is resized to 2

    No block was ever endangered.

    Blocks after 40 ticks: 1 safe, 0 endangered, 0 unreachable, 0 lost.

    node  capacity  at start  peak  at end
    c1           2         4     4       0

    """

  expect_run(input, stdout)
}

test "resizes take their turns among a tick's events" with scenarios {
  input = Sketch {
    nodes: "a1 b1",
    blocks: [block("x", on: "a1 b1", copies: 2)],
    events: [
      event(2, "power_off", node: "b1"),
      event(4, "resize", node: "b1", capacity: 9),
      event(4, "power_on", node: "b1"),
      event(4, "resize", node: "b1", capacity: 4),
      event(9, "resize", node: "a1", capacity: 8),
      event(9, "resize", node: "a1", capacity: 6),
    ],
    ticks: 10,
    capacity: 4,
  }

  stdout = """
        2  b1 loses power
        4  b1 can't be resized to 9
        4  b1 gets power
        4  b1 is resized to 4
        9  a1 is resized to 8
        9  a1 is resized to 6

    Timeline, with 1 tick to a column
    tick  0
    x     ..11......
    . safe   1-9 or + endangered, with that many copies   0 unreachable   X lost

    block  from  safe at  ticks  fewest copies  fewest racks  worst
    x         2        4      2         1 of 2        1 of 2  endangered

    Blocks after 10 ticks: 1 safe, 0 endangered, 0 unreachable, 0 lost.

    node  capacity  at start  peak  at end
    a1           6         1     1       1
    b1           4         1     1       1

    """

  expect_run(input, stdout)
}

test "a rack's resize passes over the nodes that are down, and isn't tried again" with scenarios {
  input = Sketch {
    nodes: "a1 b1 b2 b3",
    blocks: [block("x", on: "a1", size: 3, copies: 2)],
    events: [
      event(8, "power_off", node: "b1"),
      event(8, "disconnect", node: "b2"),
      event(10, "resize", rack: "b", capacity: 4000),
      event(12, "power_on", node: "b1"),
      event(12, "reconnect", node: "b2"),
    ],
    ticks: 40,
    capacity: 2,
    capacities: [("a1", 3)],
  }

  stdout = """
        8  b1 loses power
        8  b2 is disconnected
       10  b1 can't be resized to 4000
       10  b2 can't be resized to 4000
       10  b3 is resized to 4000
       12  b1 gets power
       12  b2 is reconnected
       15  coordinator: copy x from a1 to b3 (1 known copy)
       20  b3 finishes a copy of x
       25  coordinator: done copying x from a1 to b3

    Timeline, with 1 tick to a column
    tick  0         10        20        30
    x     11111111111111111111....................
    . safe   1-9 or + endangered, with that many copies   0 unreachable   X lost

    block  from  safe at  ticks  fewest copies  fewest racks  worst
    x         0       20     20         1 of 2        1 of 2  endangered

    Blocks after 40 ticks: 1 safe, 0 endangered, 0 unreachable, 0 lost.

    node  capacity  at start  peak  at end
    a1           3         3     3       3
    b1           2         0     0       0
    b2           2         0     0       0
    b3        4000         0     3       3

    """

  expect_run(input, stdout)
}

test "a node that holds too much can't be resized, and the rest of its rack is" with scenarios {
  input = Sketch {
    nodes: "a1 a2",
    blocks: [block("x", on: "a1", size: 4, copies: 1), block("y", on: "a2", size: 3, copies: 1)],
    events: [event(2, "resize", rack: "a", capacity: 3)],
    ticks: 10,
    capacity: 5,
    network: default_network,
  }

  stdout = """
        2  a1 can't be resized to 3
        2  a2 is resized to 3

    No block was ever endangered.

    Blocks after 10 ticks: 2 safe, 0 endangered, 0 unreachable, 0 lost.

    node  capacity  at start  peak  at end
    a1           5         4     4       4
    a2           3         3     3       3

    """

  expect_run(input, stdout)
}

test "a node drops a canceled copy to shrink, and later starts that copy afresh" with scenarios {
  input = Sketch {
    nodes: "a1 b1 c1",
    blocks: [block("x", on: "a1 b1", size: 40, copies: 2)],
    events: [
      event(3, "power_off", node: "b1"),
      event(30, "power_on", node: "b1"),
      event(190, "resize", node: "c1", capacity: 10),
      event(195, "resize", node: "c1", capacity: 50),
      event(200, "power_off", node: "b1"),
    ],
    ticks: 300,
    capacity: 50,
  }

  stdout = """
        3  b1 loses power
       22  coordinator: b1 is missing
       25  coordinator: copy x from a1 to c1 (1 known copy)
       30  b1 gets power
       32  coordinator: b1 is back
       35  coordinator: stop copying x from a1 to c1
      190  c1 is resized to 10
      195  c1 is resized to 50
      200  b1 loses power
      217  coordinator: b1 is missing
      220  coordinator: copy x from a1 to c1 (1 known copy)
      262  c1 finishes a copy of x
      265  coordinator: done copying x from a1 to c1

    Timeline, with 5 ticks to a column
    tick  0         50        100       150       200       250
    x     111111..................................1111111111111.......
    . safe   1-9 or + endangered, with that many copies   0 unreachable   X lost

    block  from  safe at  ticks  fewest copies  fewest racks  worst
    x         3       30     27         1 of 2        1 of 2  endangered
    x       200      262     62         1 of 2        1 of 2  endangered

    Blocks after 300 ticks: 1 safe, 0 endangered, 0 unreachable, 0 lost.

    node  capacity  at start  peak  at end
    a1          50        40    40      40
    b1          50        40    40      40
    c1          50         0    40      40

    """

  expect_run(input, stdout)
}

test "a resize that's refused, or that fits anyway, drops nothing" with scenarios {
  input = Sketch {
    nodes: "a1 b1 c1",
    blocks: [
      block("x", on: "a1 b1", size: 40, copies: 2),
      block("p", on: "c1", size: 5, copies: 1),
    ],
    events: [
      event(3, "power_off", node: "b1"),
      event(30, "power_on", node: "b1"),
      event(33, "resize", node: "c1", capacity: 10),
      event(40, "resize", node: "c1", capacity: 45),
      event(45, "resize", node: "c1", capacity: 4),
      event(50, "power_off", node: "b1"),
    ],
    ticks: 120,
    capacity: 50,
  }

  stdout = """
        3  b1 loses power
       22  coordinator: b1 is missing
       25  coordinator: copy x from a1 to c1 (1 known copy)
       30  b1 gets power
       32  coordinator: b1 is back
       33  c1 can't be resized to 10
       35  coordinator: stop copying x from a1 to c1
       40  c1 is resized to 45
       45  c1 can't be resized to 4
       50  b1 loses power
       67  coordinator: b1 is missing
       70  coordinator: copy x from a1 to c1 (1 known copy)
      103  c1 finishes a copy of x
      110  coordinator: done copying x from a1 to c1

    Timeline, with 2 ticks to a column
    tick  0         20        40        60        80        100
    x     .11111111111111..........111111111111111111111111111........
    . safe   1-9 or + endangered, with that many copies   0 unreachable   X lost

    block  from  safe at  ticks  fewest copies  fewest racks  worst
    x         3       30     27         1 of 2        1 of 2  endangered
    x        50      103     53         1 of 2        1 of 2  endangered

    Blocks after 120 ticks: 2 safe, 0 endangered, 0 unreachable, 0 lost.

    node  capacity  at start  peak  at end
    a1          50        40    40      40
    b1          50        40    40      40
    c1          45         5    45      45

    """

  expect_run(input, stdout)
}

test "a resize of a rack with an unlimited node is refused by name" with scenarios {
  input = Sketch {
    nodes: "a1 b1 b2",
    blocks: [block("x", on: "a1 b1", copies: 2)],
    events: [event(5, "resize", rack: "b", capacity: 8)],
    ticks: 10,
    capacities: [("b1", 4)],
    network: default_network,
  }

  expect_refusal(input, "events[0] resizes node b2, whose capacity is unlimited")
}

test "a resize with no capacity is refused" with scenarios {
  input = Sketch {
    nodes: "a1 b1 b2",
    blocks: [block("x", on: "a1 b1", copies: 2)],
    events: [event(5, "resize", node: "b1")],
    ticks: 10,
    capacities: [("b1", 4)],
    network: default_network,
  }

  expect_refusal(input, "events[0] must have a capacity")
}

test "a capacity on another action is refused" with scenarios {
  input = Sketch {
    nodes: "a1 b1 b2",
    blocks: [block("x", on: "a1 b1", copies: 2)],
    events: [event(5, "wipe", node: "b1", capacity: 8)],
    ticks: 10,
    capacities: [("b1", 4)],
    network: default_network,
  }

  expect_refusal(input, "events[0] has a capacity, but isn't a resize")
}
