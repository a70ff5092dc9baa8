// How a node makes room, whether to begin a copy or to shrink.
//
// An unfinished copy is running while the node is told to fetch its block, and is otherwise
// canceled. Either kind counts at its whole size. If something would fit only without the canceled
// copies, the node drops all of those. It drops nothing at any other time.
import ./download { Download }
import ./layout { BlockSpec, room_left }
import ./placement { BlockId, Positive }
import ./room { Room }

// What's left on a disk. A node keeps this only while it's beginning copies or being resized.
pub data Space { to_fetch: Set<BlockId>, free: Room, free_without_canceled: Room }

// `room` is what the finished copies leave, and `to_fetch` has the blocks it's told to fetch.
pub fn Space.new(
  room: Room,
  specs: [BlockSpec],
  unfinished: [BlockId],
  take to_fetch: Set<BlockId>,
) -> Space {
  running = unfinished.filter(block => to_fetch.has(block))
  Space {
    free: room_left(room, specs, unfinished),
    free_without_canceled: room_left(room, specs, running),
    to_fetch,
  }
}

// Returns true if this many more chunks now fit beside the unfinished copies in `downloads`.
pub fn Space.make_room(edit self, edit downloads: Map<BlockId, Download>, chunks: Int) -> Bool {
  if not @free_without_canceled.fits(chunks) { return false }
  if not @free.fits(chunks) {
    drop_canceled(edit downloads, @to_fetch)
    @free = @free_without_canceled
  }

  true
}

pub fn Space.add_running_copy(edit self, chunks: Positive) {
  @free = @free.less(chunks)
  @free_without_canceled = @free_without_canceled.less(chunks)
}

fn drop_canceled(edit downloads: Map<BlockId, Download>, to_fetch: Set<BlockId>) {
  claim downloads.keys() == (old downloads).keys().filter(block => to_fetch.has(block))
  claim every block: BlockId {
    identical(
      downloads.get(block),
      if to_fetch.has(block) { (old downloads).get(block) } else { none },
    )
  }

  proof keys_of_running(downloads.entry_list(), to_fetch)
  downloads.retain((block, _) => to_fetch.has(block))
}

proof fn keys_of_running(entries: [MapEntry<BlockId, Download>], to_fetch: Set<BlockId>) {
  claim entries.filter(entry => to_fetch.has(entry.key)).map(entry => entry.key)
    == entries.map(entry => entry.key).filter(block => to_fetch.has(block))

  if entries.size > 0 { keys_of_running(entries[..entries.size - 1], to_fetch) }
}
