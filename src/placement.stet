// Where a block's copies are, and whether that's enough.

// Nodes, racks and blocks are numbered by their positions in the scenario.
pub type NodeId = Size
pub type RackId = Size
pub type BlockId = Size

pub type Positive = Int where it >= 1

// A place for one copy.
pub data Site { node: NodeId, rack: RackId }

// What the operator requires of a block: this many copies, spread over at least this many racks.
pub data Need { copies: Positive, racks: Positive }

pub spec fn distinct_racks(sites: [Site]) -> Int {
  claim 0 <= result <= sites.size

  last = sites.last() else return 0
  earlier = sites[..sites.size - 1]
  distinct_racks(earlier) + if earlier.any(site => site.rack == last.rack) { 0 } else { 1 }
}

pub fn rack_count(sites: [Site]) -> Size {
  claim result == distinct_racks(sites)

  var count = 0
  for at, site in sites {
    if not sites[..at].any(earlier => earlier.rack == site.rack) { count += 1 }
  }

  count
}

pub spec fn meets(sites: [Site], need: Need) -> Bool {
  sites.size >= need.copies and distinct_racks(sites) >= need.racks
}

pub fn Need.is_met_by(self, sites: [Site]) -> Bool {
  claim result == meets(sites, self)

  sites.size >= @copies and rack_count(sites) >= @racks
}

// A block that needs two racks, and has them, still has a copy when any one rack loses power.
pub proof fn survives_a_rack(sites: [Site], dark: RackId) {
  require distinct_racks(sites) >= 2
  claim sites.any(site => site.rack != dark)

  if distinct_racks(sites[..sites.size - 1]) >= 2 { survives_a_rack(sites[..sites.size - 1], dark) }
}
