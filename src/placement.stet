// Where a block's copies are, and whether that's enough.

// Nodes, racks and blocks are numbered by their positions in the scenario.
pub type NodeId = Size
pub type RackId = Size
pub type BlockId = Size

pub type Positive = Int where it >= 1

// A place for one copy.
pub data Site { node: NodeId, rack: RackId }

// What the operator requires of a block: this many copies, spread over at least this many racks.
pub data Need { copies: Positive, racks: Positive }

pub spec fn distinct_racks(sites: [Site]) -> Int {
  claim 0 <= result <= sites.size

  last = sites.last() else return 0
  earlier = sites[..sites.size - 1]
  distinct_racks(earlier) + if earlier.any(site => site.rack == last.rack) { 0 } else { 1 }
}

fn racks_of(sites: [Site]) -> Set<RackId> {
  claim result.size == distinct_racks(sites)
  claim every rack: RackId { result.has(rack) == sites.any(site => site.rack == rack) }

  var racks = Set<RackId>()
  for site in sites { racks.add(site.rack) }
  racks
}

// Up to this many sites, it's quicker to compare each pair than to build a Set.
pub const few_sites = 32

pub fn rack_count(sites: [Site]) -> Size {
  claim result == distinct_racks(sites)

  if sites.size > few_sites { return racks_of(sites).size }
  var count = 0
  for at, site in sites {
    if not sites[..at].any(earlier => earlier.rack == site.rack) { count += 1 }
  }

  count
}

pub spec fn meets(sites: [Site], need: Need) -> Bool {
  sites.size >= need.copies and distinct_racks(sites) >= need.racks
}

pub fn Need.is_met_by(self, sites: [Site]) -> Bool {
  claim result == meets(sites, self)

  sites.size >= @copies and rack_count(sites) >= @racks
}

// A block that needs two racks, and has them, still has a copy when any one rack loses power.
pub proof fn survives_a_rack(sites: [Site], dark: RackId) {
  require distinct_racks(sites) >= 2
  claim sites.any(site => site.rack != dark)

  if distinct_racks(sites[..sites.size - 1]) >= 2 { survives_a_rack(sites[..sites.size - 1], dark) }
}

pub proof fn racks_within(sites: [Site], others: [Site]) {
  require every site in sites { others.any(other => other.rack == site.rack) }
  claim distinct_racks(sites) <= distinct_racks(others)

  pigeonhole(rack_list(sites), rack => rack, rack_list(others))
}

spec fn rack_list(sites: [Site]) -> [RackId] {
  claim result.size == distinct_racks(sites) and result.all_distinct(rack => rack)
  claim every rack: RackId { result.has(rack) == sites.any(site => site.rack == rack) }

  last = sites.last() else return []
  earlier = rack_list(sites[..sites.size - 1])
  if earlier.has(last.rack) { earlier } else { earlier + [last.rack] }
}

pub proof fn racks_apart(sites: [Site]) {
  require sites.all_distinct(site => site.rack)
  claim distinct_racks(sites) == sites.size

  if sites.size > 0 { racks_apart(sites[..sites.size - 1]) }
}
