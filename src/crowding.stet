// How crowded a stretch of the course is.
import ./census
import ./course { Meter }

// A stretch is measured in blocks of at most this many meters, so that the empty end of a long one
// can't hide a crush at the other.
const block_length = 50

pub type Hundredths = Decimal(2)

// Runners per square meter.
pub type Density = Hundredths

pub type ComfortLimit = Density where 0 < it <= 10

pub data Stretch { name: Text, from: Meter, to: Meter, width: Hundredths where 0 < it <= 10_000 }
  where from < to, "must end after it starts"

pub data Crowd {
  // The density of the fullest block. It's rounded up, so it's over the limit if there's any
  // excess.
  density: Density = 0,
  // The runners that the blocks have no comfortable room for.
  excess: Int = 0,
}

pub spec fn Stretch.blocks(self) -> Int {
  opaque

  claim 1 <= result <= @to - @from

  (@to - @from).ceil_div(block_length)
}

// The meter at which a block begins. The blocks are as even as whole meters allow.
pub spec fn Stretch.edge(self, block: Int) -> Int {
  opaque

  claim if 0 <= block <= @blocks() { @from <= result <= @to }

  @from + (@to - @from) * block / @blocks()
}

pub proof fn edges_rise(stretch: Stretch) {
  claim stretch.edge(0) == stretch.from and stretch.edge(stretch.blocks()) == stretch.to
  claim every block in 0..stretch.blocks() { stretch.edge(block) < stretch.edge(block + 1) }
}

// The meters at which the stretch's blocks begin, and then the one at which the last ends.
pub fn Stretch.block_edges(self) -> List<Int> {
  claim result.size == @blocks() + 1 and every block, edge in result { edge == @edge(block) }
  claim every edge in result { @from <= edge <= @to }

  length = @to - @from
  blocks = length.ceil_div(block_length)
  List.filled_by(blocks + 1, index => @from + length * index / blocks)
}

// `by_meter` has the number of runners on each meter of the course.
pub fn Stretch.crowd(self, by_meter: [u32], limit: ComfortLimit) -> Crowd {
  meters = by_meter[@from..@to]
  blocks = meters.size.ceil_div(block_length)
  var crowd = Crowd {}
  for index in 0..blocks {
    block = meters[meters.size * index / blocks..meters.size * (index + 1) / blocks]
    runners = census.runners_on(block)

    // An area and a density are each in hundredths, so their product is in 10,000ths of a runner.
    area = block.size * @width.units
    crowd.density = max(crowd.density, Density.units((runners * 10_000).ceil_div(area)))
    crowd.excess += max(runners - area * limit.units / 10_000, 0)
  }

  crowd
}
