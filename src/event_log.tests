import ./samples { one_block }

test "each failure, and a canceled transfer, has its own words" {
  var events = Action.all.map(action => Event.incident(action, 0))
  events.push(:decided(:canceled(Transfer { block: 0, chunks: 3, source: 2, target: 0 })))
  expect lines(one_block([]).layout, Step { at: 7, events }).lines() == [
    "    7  a1 loses power",
    "    7  a1 gets power",
    "    7  a1 is disconnected",
    "    7  a1 is reconnected",
    "    7  a1 loses its data",
    "    7  a1 starts to retire",
    "    7  coordinator: stop copying x from b1 to a1",
  ]
}
