// The nodes that could take a copy, arranged so that finding out whether a block fits anywhere
// takes a step for each of its copies, and not for each node. A stuck block asks that in every
// round.
import ./placement { Need, RackId, Site, distinct_racks, few_sites, rack_count }
import ./room { Room }

pub data Opening { site: Site, room: Room }

spec fn is_roomiest_first(openings: [Opening]) -> Bool {
  every later in 0..openings.size {
    every earlier in 0..later { openings[earlier].room.is_at_least(openings[later].room) }
  }
}

pub type Openings {
  pub readonly nodes: List<Opening>,
  racks: List<Opening>,  // The first of those in each rack.
}
  claim is_roomiest_first(@nodes) and is_roomiest_first(@racks)
  claim every opening in @nodes {
    any best in @racks {
      best.site.rack == opening.site.rack and best.room.is_at_least(opening.room)
    }
  }

pub fn Openings.new(openings: [Opening]) -> Openings {
  claim every opening in openings { result.nodes.has(opening) }

  nodes = openings.sorted_by(opening => opening.room.tightness())
  var racks = List<Opening>(), seen = Set<RackId>()
  for at, opening in nodes {
    invariant every best in racks {
      every later in at..nodes.size { best.room.is_at_least(nodes[later].room) }
    }

    invariant every rack: RackId {
      seen.has(rack) == any best in racks { best.site.rack == rack }
    }

    if seen.add(opening.site.rack) { racks.push(opening) }
  }

  Openings { nodes, racks }
}

// Whether a copy here would give a block that's at `sites` a copy or a rack that it lacks.
spec fn fills_a_need(new: Site, need: Need, sites: [Site]) -> Bool {
  (sites.size < need.copies and not sites.any(site => site.node == new.node))
    or (distinct_racks(sites) < need.racks
      and not sites.any(site => site.rack == new.rack or site.node == new.node))
}

// The most room on any node that could give a block at `sites` a copy or a rack that it lacks.
pub fn Openings.most_room_for(self, need: Need, sites: [Site]) -> Room? {
  claim every opening in @nodes {
    if fills_a_need(opening.site, need, sites) {
      result is some(room) and room.is_at_least(opening.room)
    }
  }

  if sites.size < need.copies {
    first_apart_from(@nodes, sites, site => site.node)
  } else if rack_count(sites) < need.racks {
    first_apart_from(@racks, sites, site => site.rack)
  } else {
    none
  }
}

// The room of the first opening whose place, a node or a rack, isn't that of any of the sites.
inline fn first_apart_from(openings: [Opening], sites: [Site], place: fn(Site) -> Size) -> Room? {
  if sites.size > few_sites {
    taken = Set.of(sites.map(place))
    return openings.first_where(opening => not taken.has(place(opening.site)))?.room
  }

  openings.first_where(opening => sites.all(site => place(site) != place(opening.site)))?.room
}
