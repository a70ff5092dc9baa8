type Few = Int where 0 <= it <= 3

// Each node is a rack, a room of which 0 stands for unlimited, and whether it has a copy already.
test "the most room is that of the best node that would help" (
  nodes: List<(Few, Few, Bool)>,
  extra: Few,
  racks: Few,
) {
  all = List.filled_by(nodes.size, node => {
    (rack, room, _) = nodes[node]
    Opening { site: Site { node, rack }, room: if room == 0 { :unlimited } else { :limited(room) } }
  })

  sites = all.map(opening => opening.site).filter(site => nodes[site.node].2)
  need = Need { copies: racks + 1 + extra, racks: racks + 1 }
  used = Set.of(sites.map(site => site.rack))
  helpful = all.filter(opening => {
    not sites.has(opening.site)
      and (sites.size < need.copies or (used.size < need.racks and not used.has(opening.site.rack)))
  })

  expect Openings.new(all).most_room_for(need, sites)
    == helpful.map(opening => opening.room).min_by(room => room.tightness())
}
