// Space on a disk, in chunks. Nothing is added up for an unlimited disk, so its blocks may be of
// any size without overflowing.
import ./placement { Positive }

pub type Room = limited(Int) | unlimited

pub spec fn Room.holds(self, used: Int) -> Bool {
  if self is :limited(chunks) { used <= chunks } else { true }
}

pub spec fn Room.is_left_of(self, whole: Room, used: Int) -> Bool {
  match whole {
    :limited(chunks) => self is :limited(free) and free == chunks - used
    :unlimited => self is :unlimited
  }
}

pub spec fn Room.is_at_least(self, other: Room) -> Bool {
  if other is :limited(chunks) { @holds(chunks) } else { self is :unlimited }
}

pub fn Room.fits(self, chunks: Int) -> Bool {
  match self {
    :limited(free) => chunks <= free
    :unlimited => true
  }
}

pub fn Room.less(self, chunks: Positive) -> Room {
  if self is :limited(free) { :limited(free - chunks) } else { :unlimited }
}

pub fn Room.more(self, chunks: Positive) -> Room {
  if self is :limited(free) { :limited(free + chunks) } else { :unlimited }
}

// Sorts the most room first. Unlimited disks tie with each other.
pub fn Room.tightness(self) -> (Bool, Int) {
  if self is :limited(free) { (true, -free) } else { (false, 0) }
}

expect Room.limited(5).less(2).fits(3) and not Room.limited(5).less(2).fits(4)
expect Room.unlimited.less(Int.max_value()).fits(Int.max_value())
