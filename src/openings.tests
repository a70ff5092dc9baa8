type Few = Int where 0 <= it <= 3

// Each node is a rack, a room of which 0 stands for unlimited, and whether it has a copy already.
test "the most room is that of the best node that would help" (
  nodes: List<(Few, Few, Bool)>,
  extra: Few,
  racks: Few,
) {
  all = List.filled_by(nodes.size, node => {
    (rack, room, _) = nodes[node]
    Opening { site: Site { node, rack }, room: if room == 0 { :unlimited } else { :limited(room) } }
  })

  sites = all.map(opening => opening.site).filter(site => nodes[site.node].2)
  need = Need { copies: racks + 1 + extra, racks: racks + 1 }
  used = Set.of(sites.map(site => site.rack))
  helpful = all.filter(opening => {
    not sites.has(opening.site)
      and (sites.size < need.copies or (used.size < need.racks and not used.has(opening.site.rack)))
  })

  expect Openings.new(all).most_room_for(need, sites)
    == helpful.map(opening => opening.room).min_by(room => room.tightness())
}

test "a wide block is offered the one node or rack that it isn't on" {
  nodes = each(few_sites, 3 * few_sites)
  all = List.filled_by(nodes, node => Opening {
    site: Site { node, rack: node / 2 },
    room: :limited(nodes - node),
  })

  (openings, sites) = (Openings.new(all), all.map(opening => opening.site))
  every_node = Need { copies: nodes, racks: 1 }
  every_rack = Need { copies: nodes / 2, racks: nodes / 2 }
  expect openings.most_room_for(every_node, sites[..nodes - 1]) == :limited(1)
  expect openings.most_room_for(every_rack, sites[..nodes - 2]) == :limited(2)
  expect openings.most_room_for(every_rack, sites[..nodes - 1]) is none
}
