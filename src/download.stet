// A copy that's still arriving. Its chunks may come in any order, twice, or not at all.
import ./placement { Positive }

pub type Download {
  pub readonly chunks: Positive,
  pub readonly received: Set<Int> = Set(),
  first_gap: Size = 0,
  cursor: Size = 0,  // Where to start looking for the next chunk to ask for.
}
  claim every chunk in 0..@first_gap { @received.has(chunk) }
  claim not @received.has(@first_gap)

pub fn Download.new(chunks: Positive) -> Download {
  claim result.chunks == chunks and result.received.is_empty()

  Download { chunks }
}

pub fn Download.is_finished(self) -> Bool {
  claim result == every chunk in 0..@chunks { @received.has(chunk) }

  @first_gap >= @chunks
}

pub fn Download.receive(edit self, chunk: Size) {
  claim @chunks == old @chunks
  claim every other: Size {
    @received.has(other) == (other == chunk or (old @received).has(other))
  }

  @received.add(chunk)
  while @received.has(@first_gap) { @first_gap += 1 }
}

// Goes round the missing chunks, so one that was lost is asked for again without a timer.
pub fn Download.next_request(edit self) -> Size {
  claim @chunks == old @chunks and identical(@received, old @received)

  var chunk = @cursor
  while @received.has(chunk) { chunk += 1 }
  if chunk >= @chunks { chunk = @first_gap }
  @cursor = chunk + 1
  chunk
}

test "only the missing chunks are asked for again" {
  var download = Download.new(3)
  expect List.filled_by(4, _ => download.next_request()) == [0, 1, 2, 0]

  download.receive(1)
  download.receive(1)
  expect List.filled_by(3, _ => download.next_request()) == [2, 0, 2]

  download.receive(2)
  expect not download.is_finished()

  download.receive(0)
  expect download.is_finished()
}
