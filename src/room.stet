// Space on a disk, in chunks. Nothing is added up for an unlimited disk, so its blocks may be of
// any size without overflowing.
import ./placement { Positive }

pub type Room = limited(Int) | unlimited

pub fn Room.fits(self, chunks: Positive) -> Bool {
  match self {
    :limited(free) => chunks <= free
    :unlimited => true
  }
}

pub fn Room.less(self, chunks: Positive) -> Room {
  if self is :limited(free) { :limited(free - chunks) } else { :unlimited }
}

expect Room.limited(5).less(2).fits(3) and not Room.limited(5).less(2).fits(4)
expect Room.unlimited.less(Int.max_value()).fits(Int.max_value())
