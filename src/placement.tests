type SmallRack = Int where 0 <= it <= 3

fn sites_in_racks(racks: [RackId]) -> List<Site> {
  List.filled_by(racks.size, node => Site { node, rack: racks[node] })
}

test "a need is met only with enough copies and enough racks" {
  need = Need { copies: 3, racks: 2 }
  expect need.is_met_by(sites_in_racks([0, 1, 0]))
  expect need.is_met_by(sites_in_racks([0, 1, 2, 3]))
  expect not need.is_met_by(sites_in_racks([0, 1]))
  expect not need.is_met_by(sites_in_racks([1, 1, 1, 1]))
  expect not need.is_met_by([])
}

test "each rack is counted once, in any order" (racks: List<SmallRack>) {
  expect rack_count(sites_in_racks(racks.map(rack => RackId(rack)))) == Set.of(racks).size
}

test "racks are counted alike among few sites and many" {
  sites = each(1..=2 * few_sites)
  expect rack_count(sites_in_racks(List.filled_by(sites, at => RackId(at % 40)))) == min(sites, 40)
}
