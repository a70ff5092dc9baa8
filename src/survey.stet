// Turns the nodes' reports into a picture of each node and of each block's known copies. This is
// worked out afresh in every round, so there's no index that could disagree with the reports.
import ./layout { Layout, Tick, room_left, total_size }
import ./peer { Peer }
import ./picture { Block, Host, KnownCopy, Picture, are_on_different_nodes }
import ./placement { BlockId, Positive, Site }

// One copy for each of the first `count` nodes that's present, has reported the block, and isn't
// deleting it.
pub spec fn reported_copies(
  layout: Layout,
  peers: [Peer],
  block: BlockId,
  count: Int,
) -> [KnownCopy] {
  decreases count

  claim every held in result {
    id = held.site.node
    id < peers.size
      and id < layout.nodes.size
      and held.site.rack == layout.nodes[id].rack
      and peers[id].has_known_copy(block)
  }

  // No node is counted twice.
  claim every held in result { held.site.node < count }
  claim every at in 1..result.size { result[at - 1].site.node < result[at].site.node }
  claim are_on_different_nodes(result)

  if count <= 0 or count > peers.size or count > layout.nodes.size or count > 1 << 48 { return [] }
  node = count - 1
  peer = peers[node]
  earlier = reported_copies(layout, peers, block, node)
  is_counted = peer.standing is :present and peer.blocks.has(block) and not peer.deleting.has(block)
  if not is_counted { return earlier }
  site = Site { node, rack: layout.nodes[node].rack }
  earlier + [KnownCopy { site, is_retiring: peer.is_retiring, as_of: peer.obeyed }]
}

pub fn survey(layout: Layout, peers: [Peer], now: Tick, report_every: Positive) -> Picture {
  require peers.size == layout.nodes.size
  claim result.blocks.size == layout.blocks.size and result.hosts.size == layout.nodes.size
  claim every id, block in result.blocks {
    block.need == layout.blocks[id].need
      and block.chunks == layout.blocks[id].chunks
      and block.copies == reported_copies(layout, peers, id, peers.size)
  }

  claim every node, host in result.hosts {
    host.transfer_limit == layout.nodes[node].transfer_limit
      and host.rack == layout.nodes[node].rack
      and host.is_present == (peers[node].standing is :present)
      and host.is_quiet == (now - peers[node].heard_at >= 4 * report_every)
      and host.is_retiring == peers[node].is_retiring
      and host.room.is_left_of(
        peers[node].capacity,
        total_size(layout.blocks, peers[node].blocks.keys()),
      )
  }

  var blocks =
    layout.blocks.map(block => Block { need: block.need, chunks: block.chunks, copies: [] })
  for node, peer in peers {
    invariant every id, block in blocks {
      block.need == layout.blocks[id].need
        and block.chunks == layout.blocks[id].chunks
        and block.copies == reported_copies(layout, peers, id, node)
    }

    site = Site { node, rack: layout.nodes[node].rack }
    add_copies(edit blocks, peer, KnownCopy {
      site,
      is_retiring: peer.is_retiring,
      as_of: peer.obeyed,
    })
  }

  hosts = List.filled_by(peers.size, node => Host {
    rack: layout.nodes[node].rack,
    transfer_limit: layout.nodes[node].transfer_limit,
    is_present: peers[node].standing is :present,
    is_quiet: peers[node].is_quiet(now, report_every),
    is_retiring: peers[node].is_retiring,
    stored: peers[node].blocks.size,
    room: room_left(peers[node].capacity, layout.blocks, peers[node].blocks.keys()),
  })

  Picture { hosts, blocks }
}

fn add_copies(edit blocks: [Block], peer: Peer, held: KnownCopy) {
  claim every id, block in blocks {
    before = (old blocks)[id]
    block.need == before.need
      and block.chunks == before.chunks
      and block.copies
        == if peer.has_known_copy(id) { before.copies + [held] } else { before.copies }
  }

  for reported in peer.blocks {
    invariant every id, block in blocks {
      before = (old blocks)[id]
      is_added = peer.has_known_copy(id) and not _rest.has(id)
      block.need == before.need
        and block.chunks == before.chunks
        and block.copies == if is_added { before.copies + [held] } else { before.copies }
    }

    if peer.has_known_copy(reported) { blocks[reported].copies.push(held) }
  }
}
