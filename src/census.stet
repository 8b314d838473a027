// Counts the runners at one moment, from their positions.
import ./course { Length, Position, behind_line }

pub data Headcount { waiting: Int, running: Int, finished: Int }

pub simd fn count_heads(positions: [Position], length: Length) -> Headcount {
  require positions.size < 1 << 32
  claim result.waiting + result.running + result.finished == positions.size
  claim result.waiting == positions.count(position => position < 0)
  claim result.finished == positions.count(position => position >= length)

  finish = i32(length)
  var waiting = u32(0), running = u32(0), finished = u32(0)
  for position in positions {
    waiting += u32(position < 0)
    running += u32((position >= 0) & (position < finish))
    finished += u32(position >= finish)
  }

  Headcount { waiting, running, finished }
}

// The positions of the last runner and the leader.
pub data Extent { rear: Position, front: Position }

pub simd fn find_extent(positions: [Position], length: Length) -> Extent {
  claim every position in positions { result.rear <= position <= result.front }

  var rear = i32(length), front = i32(behind_line)
  for position in positions {
    rear = min(rear, position)
    front = max(front, position)
  }

  Extent { rear, front }
}

// Returns the number of runners on each meter of the course.
pub fn count_by_meter(positions: [Position], length: Length) -> List<u32> {
  var counts = List.filled(length, u32(0))
  for position in positions {
    if 0 <= position < length { counts[position] += 1 }
  }

  counts
}

// Adds up a part of what `count_by_meter` returned. The sum can't wrap, since `count_heads` takes
// no field that overflows a u32, and a guard here would keep the loop from being vectorized.
pub simd fn runners_on(meters: [u32]) -> Int {
  var total = u32(0)
  for count in meters { total +%= count }
  total
}
