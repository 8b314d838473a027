// Follows one plan minute by minute, from the first start to the last finish.
import parallel
import ./census { Headcount, Extent }
import ./crowding { Crowd }
import ./cutoffs { find_moves }
import ./field { Field, nobody_moves_backward }
import ./race { Race, WaterTable }
import ./times { Minute, Second }

// The race as a minute begins.
pub data Snapshot {
  minute: Minute,
  heads: Headcount,
  // How many runners have been moved to the sidewalk so far, even if they've since finished.
  moved: Int,
  // Only the plain version of `compare` reads this, to close its roads.
  extent: Extent,
  // There's one for each of the race's stretches.
  crowds: List<Crowd>,
  // How many runners have reached each of the race's water tables so far.
  reached_tables: List<Int>,
}

// Nobody has been ahead of the snapshot's front before it, or is behind its rear after it.
pub spec fn Snapshot.bounds(self, field: Field) -> Bool {
  every runner in 0..field.size() {
    every now: Second {
      (now > Int(@minute) * 60 or field.position(runner, now) <= @extent.front)
        and (now < Int(@minute) * 60 or field.position(runner, now) >= @extent.rear)
    }
  }
}

// Everyone is waiting in the first snapshot, and has finished in the last.
pub type Timeline { pub readonly field: Field, pub readonly snapshots: List<Snapshot> }
  claim every snapshot in @snapshots {
    snapshot.heads.waiting + snapshot.heads.running + snapshot.heads.finished == @field.size()
  }
  claim every snapshot in @snapshots { snapshot.bounds(@field) }

pub fn Timeline.new(race: Race, take field: Field) -> Timeline {
  claim identical(result.field, old field)

  moved_at = find_moves(race.cutoffs, field).filter_map(move => move?.minute)

  // Runners don't affect one another, so no minute depends on the one before it.
  (first, last) = field.minutes()
  snapshots = parallel.filled_by(
    Int(last - first) + 1,
    i => take_snapshot(race, field, moved_at, first + Minute(i)),
  )
  Timeline { field, snapshots }
}

fn take_snapshot(race: Race, field: Field, moved_at: [Minute], minute: Minute) -> Snapshot {
  claim result.heads.waiting + result.heads.running + result.heads.finished == field.size()
  claim result.bounds(field)

  proof nobody_moves_backward(field)
  length = field.course.length
  positions = field.positions(minute.first_second())
  heads = census.count_heads(positions, length)
  by_meter = census.count_by_meter(positions, length)
  Snapshot {
    minute,
    heads,
    moved: moved_at.count(at => at <= minute),
    extent: census.find_extent(positions, length),
    crowds: race.stretches.map(stretch => stretch.crowd(by_meter, race.comfortable_density)),
    reached_tables: count_reached(race.water_tables, by_meter, heads),
  }
}

// The tables are in order along the course.
fn count_reached(tables: [WaterTable], by_meter: [u32], heads: Headcount) -> List<Int> {
  var counts = List<Int>(), reached = heads.running + heads.finished, previous = 0
  for table in tables {
    reached -= census.runners_on(by_meter[previous..table.at])
    counts.push(reached)
    previous = table.at
  }

  counts
}

// The runners who reached a water table in the minute that ends at `snapshots[index]`.
pub fn Timeline.water_demand(self, index: Int, table: Int) -> Int {
  before = if index == 0 { 0 } else { @snapshots[index - 1].reached_tables[table] }
  @snapshots[index].reached_tables[table] - before
}
