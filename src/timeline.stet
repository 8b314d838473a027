// Follows one plan minute by minute, from the first start to the last finish.
import parallel
import ./census { Headcount, Spread }
import ./crowding { Crowd }
import ./field { Field }
import ./race { Race, WaterTable }
import ./times { Minute }

// The race as a minute begins.
pub data Snapshot {
  minute: Minute,
  heads: Headcount,
  spread: Spread,
  // There's one for each of the race's stretches.
  crowds: List<Crowd>,
  // How many runners have reached each of the race's water tables so far.
  reached_tables: List<Int>,
}

// Everyone is waiting in the first snapshot, and has finished in the last.
pub fn follow(race: Race, field: Field) -> List<Snapshot> {
  claim every snapshot in result {
    snapshot.heads.waiting + snapshot.heads.running + snapshot.heads.finished == field.size()
  }

  // Runners don't affect one another, so no minute depends on the one before it.
  (first, last) = field.minutes()
  parallel.filled_by(Int(last - first) + 1, i => take_snapshot(race, field, first + Minute(i)))
}

fn take_snapshot(race: Race, field: Field, minute: Minute) -> Snapshot {
  length = field.course.length
  positions = field.positions(minute.first_second())
  heads = census.count_heads(positions, length)
  by_meter = census.count_by_meter(positions, length)
  Snapshot {
    minute,
    heads,
    spread: census.find_spread(positions, length),
    crowds: race.stretches.map(stretch => stretch.crowd(by_meter, race.comfortable_density)),
    reached_tables: count_reached(race.water_tables, by_meter, heads),
  }
}

// The tables are in order along the course.
fn count_reached(tables: [WaterTable], by_meter: [u32], heads: Headcount) -> List<Int> {
  var counts = List<Int>(), reached = heads.running + heads.finished, previous = 0
  for table in tables {
    reached -= census.runners_on(by_meter[previous..table.at])
    counts.push(reached)
    previous = table.at
  }

  counts
}

// The runners who reached a water table in the minute that ends at `snapshots[index]`.
pub fn water_demand(snapshots: [Snapshot], index: Int, table: Int) -> Int {
  before = if index == 0 { 0 } else { snapshots[index - 1].reached_tables[table] }
  snapshots[index].reached_tables[table] - before
}
