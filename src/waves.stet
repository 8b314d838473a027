// A plan for releasing the field, and when it sends each runner over the start line.
import ./forecasts { Forecast }
import ./runners { Runner }
import ./times { FinishTime, Minute, Second, hundred_hours }

pub data Wave {
  gun: Minute where 0 <= it < Minute(hundred_hours / 60),
  // The wave takes the runners who expect to beat this time, and aren't in a faster wave.
  under: FinishTime?,
}

pub type Waves = List<Wave>
  where takes_everyone_once(it),
    "must be listed fastest first, with `under` on every wave but the last"

fn takes_everyone_once(waves: [Wave]) -> Bool {
  last = waves.last() else return false
  var previous = 0
  for wave in waves[..waves.size - 1] {
    limit = wave.under else return false
    if limit.seconds <= previous { return false }
    previous = limit.seconds
  }

  last.under is none
}

pub data Plan {
  name: Text,
  // How quickly the start line lets runners through.
  runners_per_minute: Int where it >= 1,
  waves: Waves,
}

pub data StartsTooLate { plan: Text }

pub StartsTooLate is Shown {
  fn text(self) -> LogLine { "plan {@plan} would still be starting runners after 99:59" }
}

fn Plan.wave_of(self, runner: Runner) -> Wave {
  @waves.first_where(wave => wave.under is not some(limit) or runner.finish.seconds < limit.seconds)
    else panic("the last wave takes anyone")
}

// Returns when each runner crosses the start line, in the entry list's order.
//
// There's one queue for the line, ordered by gun and then by expected time. So a wave whose gun
// fires while another is still crossing has to wait for it.
pub fn Plan.start_times(self, runners: [Runner]) -> List<Second> {
  guns = runners.map(runner => Int(@wave_of(runner).gun))
  var queue = List.filled_by(runners.size, index => index)
  queue.sort_by_int(index => guns[index] * hundred_hours + runners[index].finish.seconds)

  // The line has been busy since the minute `opened`, and `crossed` runners have gone since then.
  var starts: List<Second> = List.filled(runners.size, 0), opened = 0, crossed = 0
  for index in queue {
    if guns[index] > opened + crossed / @runners_per_minute { (opened, crossed) = (guns[index], 0) }
    start = opened * 60 + crossed * 60 / @runners_per_minute
    if start >= hundred_hours { fail StartsTooLate { plan: @name } }
    starts[index] = i32(start)
    crossed += 1
  }

  starts
}

// A wave's turn at the start line. A runner's rank is their place in the field, fastest first, and
// the wave has those from `from` up to `to`.
pub data Release {
  from: Size,
  to: Size,
  // The line has been busy since the minute `opened`, and `ahead` runners have gone since then.
  opened: Size,
  ahead: Size,
  runners_per_minute: Int where it >= 1,
}

pub fn Release.start(self, rank: Int) -> Int {
  @opened * 60 + (@ahead + rank - @from) * 60 / @runners_per_minute
}

// The same queue as in `start_times`, worked out a wave at a time. `field` is fastest first.
// Waves that take nobody are left out, and one that follows straight on from the next faster
// wave is joined to it.
pub fn Plan.releases(self, field: [Forecast]) -> List<Release> {
  var queue = List<(Int, Int, Int)>(), taken = 0
  for wave in @waves {
    to = field.partition_point(
      runner => wave.under is not some(limit) or runner.seconds() < limit.seconds
    )
    if to > taken { queue.push((Int(wave.gun), taken, to)) }
    taken = to
  }

  queue.sort()
  var releases = List<Release>(), opened = 0, ahead = 0
  for (gun, from, to) in queue {
    if gun > opened + ahead / @runners_per_minute { (opened, ahead) = (gun, 0) }
    release = Release { from, to, opened, ahead, runners_per_minute: @runners_per_minute }
    if release.start(to - 1) >= hundred_hours { fail StartsTooLate { plan: @name } }
    if ahead > 0 and releases[releases.size - 1].to == from {
      releases[releases.size - 1].to = to
    } else {
      releases.push(release)
    }

    ahead += to - from
  }

  releases
}
