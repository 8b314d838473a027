// A plan for releasing the field, and when it sends each runner over the start line.
part proofs/waves

import ./forecasts { Forecast }
import ./runners { Runner }
import ./times { FinishTime, Minute, Second, TimeOfDay, hundred_hours }

pub data Wave {
  gun: TimeOfDay,
  // The wave takes the runners who expect to beat this time, and aren't in a faster wave.
  under: FinishTime?,
}

pub type Waves = List<Wave>
  where takes_everyone_once(it),
    "must be listed fastest first, with `under` on every wave but the last"

fn takes_everyone_once(waves: [Wave]) -> Bool {
  claim if result { waves.size > 0 and waves[waves.size - 1].under is none }

  last = waves.last() else return false
  var previous = 0
  for wave in waves[..waves.size - 1] {
    limit = wave.under else return false
    if limit.seconds <= previous { return false }
    previous = limit.seconds
  }

  last.under is none
}

const blanks = ascii_set(" \t")

// A report couldn't show these, so two plans or two cut-offs could look alike in it.
pub type Name = Text
  where not it.is_empty(), "can't be empty",
    it.trim_chars(blanks) == it, "can't begin or end with a space or a tab"

pub data Plan {
  name: Name,
  // How quickly the start line lets runners through.
  runners_per_minute: Int where it >= 1,
  waves: Waves,
}

pub fn Plan.earliest_gun(self) -> Minute {
  @waves.map(wave => wave.gun).min() else panic("a plan has a wave")
}

pub fn Plan.latest_gun(self) -> Minute {
  @waves.map(wave => wave.gun).max() else panic("a plan has a wave")
}

pub data StartsTooLate { plan: Text }

pub StartsTooLate is Shown {
  fn text(self) -> LogLine { "plan {@plan} would still be starting runners after 99:59" }
}

// The rule for starts, which the claims below are about. `times` has each runner's expected time in
// seconds, with equal times in order of bib.
//
// The line has `runners_per_minute` evenly spaced slots in each minute, counted from midnight. A
// gun's runners take the next free slots, fastest first.
pub spec fn Plan.start_of(self, times: [Int], runner: Int) -> Int {
  require 0 <= runner < times.size

  @slot_of(times, runner) * 60 / @runners_per_minute
}

pub spec fn Plan.starts_in_time(self, times: [Int]) -> Bool {
  opaque
  every runner in 0..times.size { @start_of(times, runner) < hundred_hours }
}

spec fn Plan.slot_of(self, times: [Int], runner: Int) -> Int {
  require 0 <= runner < times.size

  gun = @gun_for(times[runner])
  @free_slot(times, gun) + @place_in_queue(times, runner) - @called_before(times, gun)
}

// A runner's gun is that of the first wave whose limit they expect to beat.
pub spec fn Plan.gun_for(self, time: Int) -> Int {
  opaque

  claim 0 <= result < hundred_hours / 60

  wave = @waves.first_where(wave => wave.takes(time)) else return 0
  Int(wave.gun)
}

spec fn Wave.takes(self, time: Int) -> Bool { @under is not some(limit) or time < limit.seconds }

// The first slot from `minute` on that the runners of earlier guns leave free.
spec fn Plan.free_slot(self, times: [Int], minute: Int) -> Int {
  opaque

  claim result >= minute * @runners_per_minute and result >= 0

  if minute <= 0 { return 0 }
  called = @called_before(times, minute) - @called_before(times, minute - 1)
  max(minute * @runners_per_minute, @free_slot(times, minute - 1) + called)
}

spec fn Plan.called_before(self, times: [Int], minute: Int) -> Int {
  opaque
  range_list(0, times.size).count(runner => @gun_for(times[runner]) < minute)
}

spec fn Plan.place_in_queue(self, times: [Int], runner: Int) -> Int {
  opaque

  require 0 <= runner < times.size

  range_list(0, times.size).count(other => @is_ahead(times, other, runner))
}

// The queue is in order of gun, then of expected time, and then of bib.
pub spec fn Plan.is_ahead(self, times: [Int], a: Int, b: Int) -> Bool {
  0 <= a < times.size
    and 0 <= b < times.size
    and (@gun_for(times[a]) < @gun_for(times[b])
      or @gun_for(times[a]) == @gun_for(times[b])
        and (times[a] < times[b] or times[a] == times[b] and a < b))
}

pub spec fn times_of(runners: [Runner]) -> List<Int> {
  claim result.size == runners.size
  claim every i, runner in runners { result[i] == runner.finish.seconds }

  runners.map(runner => runner.finish.seconds)
}

// The harm that a queue prevents: nobody jumps the gun or the queue, and the line never lets more
// than `runners_per_minute` through in 60 seconds.
pub proof fn starts_are_fair(plan: Plan, times: [Int], a: Int, b: Int) {
  require plan.is_ahead(times, a, b)
  claim plan.start_of(times, a) >= 60 * plan.gun_for(times[a])
  claim plan.start_of(times, b) >= 60 * plan.gun_for(times[b])
  claim plan.start_of(times, a) <= plan.start_of(times, b)
  claim if plan.place_in_queue(times, b) - plan.place_in_queue(times, a)
      >= plan.runners_per_minute {
    plan.start_of(times, b) >= plan.start_of(times, a) + 60
  }

  start_is_after_gun(plan, times, a)
  start_is_after_gun(plan, times, b)
  ahead_has_lower_place(plan, times, a, b)
  idle_slots_grow(plan, times, plan.gun_for(times[a]), plan.gun_for(times[b]))
}

fn Plan.wave_of(self, runner: Runner) -> Wave {
  claim Int(result.gun) == @gun_for(runner.finish.seconds)

  @waves.first_where(wave => wave.under is not some(limit) or runner.finish.seconds < limit.seconds)
    else panic("the last wave takes anyone")
}

// Returns when each runner crosses the start line. Those with equal times have to be given in order
// of bib.
//
// There's one queue for the line, ordered by gun and then by expected time. So a wave whose gun
// fires while another is still crossing has to wait for it.
pub fn Plan.start_times(self, runners: [Runner]) -> List<Second> {
  spec times = times_of(runners)
  claim succeeds == @starts_in_time(times)
  claim if succeeds {
    result.size == runners.size and every i, start in result { start == @start_of(times, i) }
  }

  guns = runners.map(runner => Int(@wave_of(runner).gun))
  var queue = List.filled_by(runners.size, index => index)
  queue.sort_by_int(index => guns[index] * hundred_hours + runners[index].finish.seconds)
  prove every i in 0..runners.size { guns[i] == @gun_for(times[i]) }

  proof sorted_queue_has_places(self, times, queue)

  // The line has been busy since the minute `opened`, and `crossed` runners have gone since then.
  var starts: List<Second> = List.filled(runners.size, 0), opened = 0, crossed = 0
  for place, index in queue {
    // `opened` and `crossed` stand for the line's next free slot.
    invariant @is_free_after(times, place, opened * @runners_per_minute + crossed)
    invariant every i in 0..runners.size {
      if @place_in_queue(times, i) < place {
        starts[i] == @start_of(times, i) and starts[i] < hundred_hours
      }
    }

    proof next_slot(self, times, index, opened * @runners_per_minute + crossed)
    proof minute_is_later(guns[index], opened, crossed, @runners_per_minute)
    if guns[index] > opened + crossed / @runners_per_minute { (opened, crossed) = (guns[index], 0) }
    start = opened * 60 + crossed * 60 / @runners_per_minute
    proof second_of_slot(opened, crossed, @runners_per_minute)
    if start >= hundred_hours { fail StartsTooLate { plan: @name } }
    starts[index] = i32(start)
    crossed += 1
  }

  starts
}

// A wave's turn at the start line. A runner's rank is their place in the field, fastest first, and
// the wave has those from `from` up to `to`.
pub data Release {
  from: Size,
  to: Size,
  // The line has been busy since the minute `opened`, and `ahead` runners have gone since then.
  opened: Size,
  ahead: Size,
  runners_per_minute: Int where it >= 1,
}

pub fn Release.start(self, rank: Int) -> Int {
  @opened * 60 + (@ahead + rank - @from) * 60 / @runners_per_minute
}

pub fn last_start_of(releases: [Release], starts: ProofOnly<List<Int>>) -> Int {
  proved require release_all(releases, starts)
  claim starts.has(result) and every start in starts { start <= result }
  claim result < hundred_hours

  prove every release in releases { release.start(release.to - 1) == starts[release.to - 1] }
  prove every rank, start in starts {
    any release in releases { start <= starts[release.to - 1] }
  } by {
    prove releases.count(release => release.has(rank)) == 1
  }

  releases.map(release => release.start(release.to - 1)).max() else panic("the field isn't empty")
}

pub spec fn Release.has(self, rank: Int) -> Bool { @from <= rank < @to }

// Each rank is in exactly one release, which starts it when `starts` says. The first release opens
// the line.
pub spec fn release_all(releases: [Release], starts: [Int]) -> Bool {
  (every rank in 0..starts.size { releases.count(release => release.has(rank)) == 1 })
    and every release in releases {
      release.follows(starts) and releases[0].opened <= release.opened
    }
}

pub spec fn Release.follows(self, starts: [Int]) -> Bool {
  @from < @to <= starts.size and @ahead <= starts.size and every rank in @from..@to {
    starts[rank] == @opened * 60 + (@ahead + rank - @from) * 60 / @runners_per_minute
      and starts[rank] < hundred_hours
  }
}

pub spec fn Plan.starts_of(self, times: [Int]) -> List<Int> {
  opaque

  claim result.size == times.size
  claim every runner, start in result { start == @start_of(times, runner) }

  range_list(0, times.size).map(runner => @start_of(times, runner))
}

pub spec fn is_ascending(times: [Int]) -> Bool {
  every j in 0..times.size {
    every i in 0..j { times[i] <= times[j] }
  }
}

// A wave's gun, and the ranks that it calls to the line.
data Call { gun: Int, from: Int, to: Int }

// Waves that take nobody are left out.
fn Plan.calls(self, field: [Forecast]) -> List<Call> {
  spec times = forecasts.times_of(field)
  proved require is_ascending(times)
  claim @calls_everyone(times, result)

  var calls = List<Call>(), taken = 0
  for done, wave in @waves {
    invariant 0 <= taken <= times.size
    invariant every rank in 0..times.size {
      (rank < taken) == any earlier in 0..done { @waves[earlier].takes(times[rank]) }
    }

    invariant every call in calls { @is_call(times, call) and call.to <= taken }
    invariant every rank in 0..times.size {
      calls.count(call => call.has(rank)) == Int(rank < taken)
    }

    invariant are_apart(calls)

    to = field.partition_point(
      runner => wave.under is not some(limit) or runner.seconds() < limit.seconds
    )
    if to <= taken { continue }

    calls.push(Call { gun: Int(wave.gun), from: taken, to })
    taken = to
  }

  calls.sort_by(call => (call.gun, call.from))
  calls
}

// The same queue as in `start_times`, worked out a wave at a time. `field` is fastest first.
// A wave that follows straight on from the next faster one is joined to it.
pub fn Plan.releases(self, field: [Forecast]) -> List<Release> {
  spec times = forecasts.times_of(field)
  proved require is_ascending(times)
  claim succeeds == @starts_in_time(times)
  claim if succeeds { release_all(result, @starts_of(times)) }

  calls = @calls(field)
  spec starts = @starts_of(times)
  var releases = List<Release>(), opened = 0, ahead = 0
  for done, call in calls {
    // `opened` and `ahead` stand for the line's next free slot.
    invariant @is_free_after(times, called(calls[..done]), opened * @runners_per_minute + ahead)
    invariant 0 <= opened and 0 <= ahead <= called(calls[..done])
    invariant every rank in 0..times.size {
      releases.count(release => release.has(rank)) == calls[..done].count(each => each.has(rank))
    }

    invariant every release in releases {
      release.follows(starts) and releases[0].opened <= release.opened <= opened
    }

    invariant ahead == 0
      or releases.last() is some(last)
        and last.opened == opened
        and last.runners_per_minute == @runners_per_minute
        and last.ahead + last.to - last.from == ahead

    Call { gun, from, to } = call
    proof call_takes_slots(self, times, calls, done, opened * @runners_per_minute + ahead)
    if gun > opened + ahead / @runners_per_minute { (opened, ahead) = (gun, 0) }
    release = Release { from, to, opened, ahead, runners_per_minute: @runners_per_minute }
    proof release_has_starts(self, times, release)
    prove starts[to - 1] == @start_of(times, to - 1)
    if release.start(to - 1) >= hundred_hours { fail StartsTooLate { plan: @name } }
    if ahead > 0 and releases[releases.size - 1].to == from {
      releases[releases.size - 1].to = to
    } else {
      releases.push(release)
    }

    ahead += to - from
  }

  prove every rank in 0..field.size { starts[rank] < hundred_hours }

  releases
}
