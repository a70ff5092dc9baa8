import ./samples { one_block }

test "each failure, and a canceled transfer, has its own words" {
  actions: List<Action> = [
    :power_off,
    :power_on,
    :disconnect,
    :reconnect,
    :wipe,
    :retire,
    :resize(4000),
  ]
  var events = actions.map(action => Event.incident(action, 0))
  events.push(:not_resized(4000, 0))
  events.push(:decided(:canceled(Transfer { block: 0, chunks: 3, source: 2, target: 0 })))
  expect lines(one_block([]).layout, Step { at: 7, events }).lines() == [
    "    7  a1 loses power",
    "    7  a1 gets power",
    "    7  a1 is disconnected",
    "    7  a1 is reconnected",
    "    7  a1 loses its data",
    "    7  a1 starts to retire",
    "    7  a1 is resized to 4000",
    "    7  a1 can't be resized to 4000",
    "    7  coordinator: stop copying x from b1 to a1",
  ]
}
