// Runs in which a node goes quiet long before it's missing, since `missing_after` is high.
import server/scenarios
import ../main { expect_run }
import ../sketch { Sketch, block, event }

test "a node isn't quiet 19 ticks after its report arrived" with scenarios {
  input = Sketch {
    nodes: "c1 a1 b1",
    blocks: [block("x", on: "a1 b1 c1", copies: 2)],
    events: [
      event(0, "retire", node: "a1"),
      event(4, "disconnect", node: "b1"),
      event(15, "disconnect", node: "c1"),
      event(25, "reconnect", node: "b1"),
    ],
    ticks: 60,
    missing_after: 200,
  }

  stdout = """
        0  a1 starts to retire
        4  b1 is disconnected
       15  c1 is disconnected
       25  b1 is reconnected
       30  coordinator: trim x from a1
       31  a1 deletes its copy of x

    Timeline, with 1 tick to a column
    tick  0         10        20        30        40        50
    x     ...............1111111111......11111111111111111111111111111
    . safe   1-9 or + endangered, with that many copies   0 unreachable   X lost

    block  from  safe at  ticks  fewest copies  fewest racks  worst
    x        15       25     10         1 of 2        1 of 2  endangered
    x        31        -     29         1 of 2        1 of 2  endangered

    Blocks after 60 ticks: 0 safe, 1 endangered, 0 unreachable, 0 lost.
    Retiring node a1 is empty.

    """

  expect_run(input, stdout, exit_code: 1)
}

test "a node is quiet 20 ticks after its report arrived, and no repair starts for its copy"
    with scenarios {
  input = Sketch {
    nodes: "a1 b1 c1 d1 e1",
    blocks: [block("x", on: "a1 b1 e1", copies: 2)],
    events: [
      event(4, "disconnect", node: "b1"),
      event(15, "disconnect", node: "e1"),
      event(29, "reconnect", node: "b1"),
    ],
    ticks: 60,
    missing_after: 200,
  }

  stdout = """
        4  b1 is disconnected
       15  e1 is disconnected
       29  b1 is reconnected

    Timeline, with 1 tick to a column
    tick  0         10        20        30        40        50
    x     ...............11111111111111...............................
    . safe   1-9 or + endangered, with that many copies   0 unreachable   X lost

    block  from  safe at  ticks  fewest copies  fewest racks  worst
    x        15       29     14         1 of 2        1 of 2  endangered

    Blocks after 60 ticks: 1 safe, 0 endangered, 0 unreachable, 0 lost.

    """

  expect_run(input, stdout)
}

test "a node goes quiet sooner when reports are more frequent" with scenarios {
  input = Sketch {
    nodes: "a1 b1 c1",
    blocks: [block("x", on: "a1 b1 c1", copies: 2)],
    events: [
      event(2, "disconnect", node: "b1"),
      event(6, "disconnect", node: "c1"),
      event(13, "reconnect", node: "b1"),
      event(30, "reconnect", node: "c1"),
    ],
    ticks: 60,
    report_every: 2,
    missing_after: 200,
  }

  stdout = """
        2  b1 is disconnected
        6  c1 is disconnected
       13  b1 is reconnected
       30  c1 is reconnected
       32  coordinator: trim x from a1
       33  a1 deletes its copy of x

    Timeline, with 1 tick to a column
    tick  0         10        20        30        40        50
    x     ......1111111...............................................
    . safe   1-9 or + endangered, with that many copies   0 unreachable   X lost

    block  from  safe at  ticks  fewest copies  fewest racks  worst
    x         6       13      7         1 of 2        1 of 2  endangered

    Blocks after 60 ticks: 1 safe, 0 endangered, 0 unreachable, 0 lost.

    """

  expect_run(input, stdout)
}

test "a trim doesn't rely on a node that has gone quiet" with scenarios {
  input = Sketch {
    nodes: "a1 b1 c1",
    blocks: [block("x", on: "a1 b1 c1", copies: 2)],
    events: [
      event(4, "power_off", node: "b1"),
      event(15, "power_off", node: "c1"),
      event(150, "power_on", node: "b1"),
    ],
    ticks: 300,
    missing_after: 200,
  }

  stdout = """
        4  b1 loses power
       15  c1 loses power
      150  b1 gets power
      213  coordinator: c1 is missing

    Timeline, with 5 ticks to a column
    tick  0         50        100       150       200       250
    x     ...111111111111111111111111111..............................
    . safe   1-9 or + endangered, with that many copies   0 unreachable   X lost

    block  from  safe at  ticks  fewest copies  fewest racks  worst
    x        15      150    135         1 of 2        1 of 2  endangered

    Blocks after 300 ticks: 1 safe, 0 endangered, 0 unreachable, 0 lost.

    """

  expect_run(input, stdout)
}

test "a quiet node's next report lets the trim go ahead, with no fresh notice" with scenarios {
  input = Sketch {
    nodes: "a1 b1 c1",
    blocks: [block("x", on: "a1 b1 c1", copies: 2)],
    events: [
      event(4, "power_off", node: "b1"),
      event(15, "power_off", node: "c1"),
      event(150, "power_on", node: "b1"),
      event(180, "power_on", node: "c1"),
    ],
    ticks: 300,
    missing_after: 200,
  }

  stdout = """
        4  b1 loses power
       15  c1 loses power
      150  b1 gets power
      180  c1 gets power
      185  coordinator: trim x from a1
      186  a1 deletes its copy of x

    Timeline, with 5 ticks to a column
    tick  0         50        100       150       200       250
    x     ...111111111111111111111111111..............................
    . safe   1-9 or + endangered, with that many copies   0 unreachable   X lost

    block  from  safe at  ticks  fewest copies  fewest racks  worst
    x        15      150    135         1 of 2        1 of 2  endangered

    Blocks after 300 ticks: 1 safe, 0 endangered, 0 unreachable, 0 lost.

    """

  expect_run(input, stdout)
}

test "a trim goes ahead without a quiet node once enough others are confirmed" with scenarios {
  input = Sketch {
    nodes: "a1 b1 c1 d1",
    blocks: [block("x", on: "a1 b1 c1 d1", copies: 2)],
    events: [
      event(4, "power_off", node: "b1"),
      event(4, "power_off", node: "d1"),
      event(15, "power_off", node: "c1"),
      event(100, "power_on", node: "b1"),
      event(120, "power_on", node: "d1"),
    ],
    ticks: 180,
    missing_after: 200,
  }

  stdout = """
        4  b1 loses power
        4  d1 loses power
       15  c1 loses power
      100  b1 gets power
      120  d1 gets power
      125  coordinator: trim x from a1
      126  a1 deletes its copy of x

    Timeline, with 3 ticks to a column
    tick  0         30        60        90        120       150
    x     .....11111111111111111111111111111..........................
    . safe   1-9 or + endangered, with that many copies   0 unreachable   X lost

    block  from  safe at  ticks  fewest copies  fewest racks  worst
    x        15      100     85         1 of 2        1 of 2  endangered

    Blocks after 180 ticks: 1 safe, 0 endangered, 0 unreachable, 0 lost.

    """

  expect_run(input, stdout)
}

test "a retiring node isn't emptied on the word of a quiet one" with scenarios {
  input = Sketch {
    nodes: "a1 b1 c1",
    blocks: [block("x", on: "a1 b1 c1", copies: 2)],
    events: [
      event(0, "retire", node: "a1"),
      event(4, "power_off", node: "b1"),
      event(15, "power_off", node: "c1"),
      event(100, "power_on", node: "b1"),
    ],
    ticks: 180,
    missing_after: 200,
  }

  stdout = """
        0  a1 starts to retire
        4  b1 loses power
       15  c1 loses power
      100  b1 gets power

    Timeline, with 3 ticks to a column
    tick  0         30        60        90        120       150
    x     .....11111111111111111111111111111..........................
    . safe   1-9 or + endangered, with that many copies   0 unreachable   X lost

    block  from  safe at  ticks  fewest copies  fewest racks  worst
    x        15      100     85         1 of 2        1 of 2  endangered

    Blocks after 180 ticks: 1 safe, 0 endangered, 0 unreachable, 0 lost.
    Retiring node a1 still holds 1 copy.

    """

  expect_run(input, stdout)
}

test "the copy that's trimmed may be on a quiet node" with scenarios {
  input = Sketch {
    nodes: "a1 b1 c1",
    blocks: [block("x", on: "a1 b1 c1", copies: 2)],
    events: [
      event(4, "power_off", node: "b1"),
      event(15, "power_off", node: "a1"),
      event(100, "power_on", node: "b1"),
    ],
    ticks: 180,
    missing_after: 200,
  }

  stdout = """
        4  b1 loses power
       15  a1 loses power
      100  b1 gets power
      105  coordinator: trim x from a1

    Timeline, with 3 ticks to a column
    tick  0         30        60        90        120       150
    x     .....11111111111111111111111111111..........................
    . safe   1-9 or + endangered, with that many copies   0 unreachable   X lost

    block  from  safe at  ticks  fewest copies  fewest racks  worst
    x        15      100     85         1 of 2        1 of 2  endangered

    Blocks after 180 ticks: 1 safe, 0 endangered, 0 unreachable, 0 lost.

    """

  expect_run(input, stdout)
}

test "a repair reads from a live holder, and not from one that's long been quiet" with scenarios {
  input = Sketch {
    nodes: "a1 b1 c1 d1",
    blocks: [block("x", on: "a1 b1 c1", copies: 3)],
    events: [
      event(10, "power_off", node: "a1"),
      event(100, "wipe", node: "c1"),
      event(400, "wipe", node: "b1"),
    ],
    ticks: 450,
    missing_after: 500,
  }

  stdout = """
       10  a1 loses power
      100  c1 loses its data
      105  coordinator: copy x from b1 to c1 (2 known copies)
      108  c1 finishes a copy of x
      115  coordinator: done copying x from b1 to c1
      400  b1 loses its data
      405  coordinator: copy x from c1 to b1 (2 known copies)
      408  b1 finishes a copy of x
      415  coordinator: done copying x from c1 to b1

    Timeline, with 8 ticks to a column
    tick  0         80        160       240       320       400
    x     .22222222222112222222222222222222222222222222222221222222
    . safe   1-9 or + endangered, with that many copies   0 unreachable   X lost

    block  from  safe at  ticks  fewest copies  fewest racks  worst
    x        10        -    440         1 of 3        1 of 2  endangered

    Blocks after 450 ticks: 0 safe, 1 endangered, 0 unreachable, 0 lost.

    """

  expect_run(input, stdout, exit_code: 1)
}

test "a block waits for a quiet holder, whose transfer under way goes on" with scenarios {
  input = Sketch {
    nodes: "a1 b1 c1 d1 e1",
    blocks: [block("x", on: "a1 d1", size: 40, copies: 2), block("y", on: "a1 e1", copies: 2)],
    events: [
      event(10, "power_off", node: "b1"),
      event(50, "wipe", node: "d1"),
      event(60, "disconnect", node: "a1"),
      event(85, "wipe", node: "e1"),
      event(100, "reconnect", node: "a1"),
    ],
    ticks: 180,
    missing_after: 200,
  }

  stdout = """
       10  b1 loses power
       50  d1 loses its data
       55  coordinator: copy x from a1 to c1 (1 known copy)
       60  a1 is disconnected
       85  e1 loses its data
      100  a1 is reconnected
      105  coordinator: copy y from a1 to d1 (1 known copy)
      108  d1 finishes a copy of y
      110  coordinator: done copying y from a1 to d1
      137  c1 finishes a copy of x
      140  coordinator: done copying x from a1 to c1

    Timeline, with 3 ticks to a column
    tick  0         30        60        90        120       150
    x     ................111100000000000000111111111111..............
    y     ....................1111111100000011........................
    . safe   1-9 or + endangered, with that many copies   0 unreachable   X lost

    block  from  safe at  ticks  fewest copies  fewest racks  worst
    x        50      137     87         0 of 2        0 of 2  unreachable
    y        60      108     48         0 of 2        0 of 2  unreachable

    Blocks after 180 ticks: 2 safe, 0 endangered, 0 unreachable, 0 lost.

    """

  expect_run(input, stdout)
}

test "a quiet rack is passed over for one that the block already has" with scenarios {
  input = Sketch {
    nodes: "a1 a2 a3 b1 c1",
    blocks: [block("x", on: "a1 a2 b1", copies: 3)],
    events: [
      event(10, "disconnect", node: "c1"),
      event(40, "wipe", node: "a2"),
      event(70, "reconnect", node: "c1"),
    ],
    ticks: 100,
    missing_after: 200,
  }

  stdout = """
       10  c1 is disconnected
       40  a2 loses its data
       45  coordinator: copy x from a1 to a2 (2 known copies)
       48  a2 finishes a copy of x
       55  coordinator: done copying x from a1 to a2
       70  c1 is reconnected

    Timeline, with 2 ticks to a column
    tick  0         20        40        60        80
    x     ....................2222..........................
    . safe   1-9 or + endangered, with that many copies   0 unreachable   X lost

    block  from  safe at  ticks  fewest copies  fewest racks  worst
    x        40       48      8         2 of 3        2 of 2  endangered

    Blocks after 100 ticks: 1 safe, 0 endangered, 0 unreachable, 0 lost.

    """

  expect_run(input, stdout)
}
