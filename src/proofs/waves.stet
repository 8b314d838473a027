// Why both ways of working out the start queue follow the rule in waves.stet.
part of waves

// Once `gone` runners have crossed the line, `slot` is the one after the last that was taken.
spec fn Plan.is_free_after(self, times: [Int], gone: Int, slot: Int) -> Bool {
  if gone == 0 { return slot == 0 }
  any last in 0..times.size {
    @place_in_queue(times, last) == gone - 1 and @slot_of(times, last) == slot - 1
  }
}

proof fn count_less(size: Int, f: fn(Int) -> Bool, g: fn(Int) -> Bool, extra: Int) {
  require every i in 0..size {
    if f(i) { g(i) }
  }

  require 0 <= extra < size, g(extra), not f(extra)
  claim range_list(0, size).count(f) < range_list(0, size).count(g)
  decreases size

  if extra == size - 1 {} else { count_less(size - 1, f, g, extra) }
}

proof fn ahead_has_lower_place(plan: Plan, times: [Int], a: Int, b: Int) {
  require plan.is_ahead(times, a, b)
  claim plan.place_in_queue(times, a) < plan.place_in_queue(times, b)

  count_less(times.size, i => plan.is_ahead(times, i, a), i => plan.is_ahead(times, i, b), a)
}

// A runner's place is after those of all earlier guns' runners, and before those of later ones.
proof fn place_is_by_gun(plan: Plan, times: [Int], runner: Int, minute: Int) {
  require 0 <= runner < times.size
  claim (plan.gun_for(times[runner]) < minute)
    == (plan.place_in_queue(times, runner) < plan.called_before(times, minute))

  if plan.gun_for(times[runner]) < minute {
    count_less(
      times.size,
      i => plan.is_ahead(times, i, runner),
      i => 0 <= i < times.size and plan.gun_for(times[i]) < minute,
      runner,
    )
  }
}

proof fn sorted_queue_has_places(plan: Plan, times: [Int], queue: [Int]) {
  require is_permutation(queue, range_list(0, times.size))
  require every b in 0..queue.size {
    every a in 0..b { plan.is_ahead(times, queue[a], queue[b]) }
  }

  claim queue.size == times.size
  claim every place, runner in queue {
    0 <= runner < times.size and plan.place_in_queue(times, runner) == place
  } by {
    prove queue[place..].count(i => plan.is_ahead(times, i, runner)) == 0
    prove queue.count(i => plan.is_ahead(times, i, runner)) == place
  }

  claim every runner in 0..times.size {
    0 <= plan.place_in_queue(times, runner) < queue.size
      and queue[plan.place_in_queue(times, runner)] == runner
  } by {
    prove range_list(0, times.size)[runner] == runner
    prove queue.has(runner)
  }
}

// The line catches up while no gun calls anyone.
proof fn quiet_minutes(plan: Plan, times: [Int], from: Int, to: Int) {
  require 0 <= from <= to
  require every minute in from..=to {
    plan.called_before(times, minute) == plan.called_before(times, from)
  }

  claim plan.free_slot(times, to) == max(to * plan.runners_per_minute, plan.free_slot(times, from))
  decreases to - from

  if from < to { quiet_minutes(plan, times, from, to - 1) }
}

// The next runner takes the next slot, unless they have to wait for their gun.
proof fn next_slot(plan: Plan, times: [Int], runner: Int, free: Int) {
  require 0 <= runner < times.size
  require plan.is_free_after(times, plan.place_in_queue(times, runner), free)
  claim plan.slot_of(times, runner)
    == max(plan.gun_for(times[runner]) * plan.runners_per_minute, free)

  gun = plan.gun_for(times[runner])
  place = plan.place_in_queue(times, runner)
  if place == 0 {
    prove every minute in 0..=gun { plan.called_before(times, minute) == 0 }
  } else {
    prove every last in 0..times.size {
      if plan.place_in_queue(times, last) == place - 1 {
        plan.slot_of(times, runner)
          == max(gun * plan.runners_per_minute, plan.slot_of(times, last) + 1)
      }
    } by {
      slot_follows(plan, times, last, runner)
    }
  }
}

proof fn slot_follows(plan: Plan, times: [Int], last: Int, runner: Int) {
  require 0 <= last < times.size, 0 <= runner < times.size
  require plan.place_in_queue(times, runner) == plan.place_in_queue(times, last) + 1
  claim plan.slot_of(times, runner)
    == max(plan.gun_for(times[runner]) * plan.runners_per_minute, plan.slot_of(times, last) + 1)

  (earlier, gun) = (plan.gun_for(times[last]), plan.gun_for(times[runner]))
  place_is_by_gun(plan, times, runner, earlier)
  if earlier < gun {
    prove every minute in earlier + 1..=gun {
      plan.called_before(times, minute) == plan.place_in_queue(times, runner)
    } by {
      place_is_by_gun(plan, times, last, minute)
    }

    quiet_minutes(plan, times, earlier + 1, gun)
  }
}

proof fn minute_is_later(gun: Int, opened: Int, crossed: Int, rate: Int) {
  require crossed >= 0, rate >= 1
  claim (gun > opened + crossed / rate) == (gun * rate > opened * rate + crossed)
}

proof fn second_of_slot(opened: Int, crossed: Int, rate: Int) {
  require opened >= 0, crossed >= 0, rate >= 1
  claim opened * 60 + crossed * 60 / rate == (opened * rate + crossed) * 60 / rate
}

proof fn start_is_after_gun(plan: Plan, times: [Int], runner: Int) {
  require 0 <= runner < times.size
  claim plan.slot_of(times, runner) >= plan.gun_for(times[runner]) * plan.runners_per_minute
  claim plan.start_of(times, runner) >= 60 * plan.gun_for(times[runner])
}

proof fn idle_slots_grow(plan: Plan, times: [Int], from: Int, to: Int) {
  require 0 <= from <= to
  claim plan.free_slot(times, from) - plan.called_before(times, from)
    <= plan.free_slot(times, to) - plan.called_before(times, to)
  decreases to - from

  if from < to { idle_slots_grow(plan, times, from, to - 1) }
}

spec fn Call.has(self, rank: Int) -> Bool { @from <= rank < @to }

spec fn called(calls: [Call]) -> Int { calls.sum(call => call.to - call.from) }

spec fn Plan.is_call(self, times: [Int], call: Call) -> Bool {
  0 <= call.from < call.to <= times.size
    and every rank in call.from..call.to { @gun_for(times[rank]) == call.gun }
}

spec fn are_apart(calls: [Call]) -> Bool {
  every j in 0..calls.size {
    every i in 0..j { calls[i].to <= calls[j].from or calls[j].to <= calls[i].from }
  }
}

// Each rank is called once, by its own gun, and the calls are in the queue's order.
spec fn Plan.calls_everyone(self, times: [Int], calls: [Call]) -> Bool {
  (every call in calls { @is_call(times, call) })
    and (every rank in 0..times.size { calls.count(call => call.has(rank)) == 1 })
    and every j in 0..calls.size {
      every i in 0..j {
        calls[i].gun < calls[j].gun or calls[i].gun == calls[j].gun and calls[i].to <= calls[j].from
      }
    }
}

proof fn count_of_range(size: Int, from: Int, to: Int) {
  require 0 <= from <= to, 0 <= size
  claim range_list(0, size).count(rank => from <= rank < to) == min(to, size) - min(from, size)
}

proof fn called_is_count(size: Int, calls: [Call]) {
  require size >= 0, every call in calls { 0 <= call.from <= call.to <= size }
  claim range_list(0, size).sum(rank => calls.count(call => call.has(rank))) == called(calls)

  if calls.last() is some(last) {
    rest = calls[..calls.size - 1]
    called_is_count(size, rest)
    count_of_range(size, last.from, last.to)
  }
}

proof fn place_in_call(plan: Plan, times: [Int], calls: [Call], done: Int, rank: Int) {
  require is_ascending(times), plan.calls_everyone(times, calls)
  require 0 <= done < calls.size, calls[done].has(rank)
  claim plan.place_in_queue(times, rank) == called(calls[..done]) + rank - calls[done].from

  from = calls[done].from
  prove every other in 0..times.size {
    Int(plan.is_ahead(times, other, rank))
      == calls[..done].count(call => call.has(other)) + Int(from <= other < rank)
  } by {
    prove if calls[done + 1..].any(call => call.has(other)) {
      not plan.is_ahead(times, other, rank)
    }
  }

  called_is_count(times.size, calls[..done])
  count_of_range(times.size, from, rank)
}

proof fn call_takes_slots(plan: Plan, times: [Int], calls: [Call], done: Int, free: Int) {
  require is_ascending(times), plan.calls_everyone(times, calls), 0 <= done < calls.size
  require plan.is_free_after(times, called(calls[..done]), free)

  spec call = calls[done]
  spec first = max(call.gun * plan.runners_per_minute, free)
  claim every rank in call.from..call.to { plan.slot_of(times, rank) == first + rank - call.from }
  claim plan.is_free_after(times, called(calls[..done + 1]), first + call.to - call.from)
  claim called(calls[..done + 1]) <= times.size

  prove every rank in call.from..call.to {
    plan.place_in_queue(times, rank) == called(calls[..done]) + rank - call.from
  } by {
    place_in_call(plan, times, calls, done, rank)
  }

  next_slot(plan, times, call.from, free)
  prove plan.slot_of(times, call.to - 1) == first + call.to - 1 - call.from
}

proof fn release_has_starts(plan: Plan, times: [Int], release: Release) {
  spec rate = plan.runners_per_minute

  require release.from < release.to <= times.size
  require every rank in release.from..release.to {
    plan.slot_of(times, rank) == release.opened * rate + release.ahead + rank - release.from
  }

  claim every rank in release.from..release.to {
    plan.start_of(times, rank)
        == release.opened * 60 + (release.ahead + rank - release.from) * 60 / rate
      and plan.start_of(times, rank) <= plan.start_of(times, release.to - 1)
  }
}

// Sorting the field, with its ties in order, changes nobody's start.
pub proof fn sorting_keeps_starts(plan: Plan, times: [Int], sorted: [Int], sources: [Int]) {
  require is_permutation(sources, range_list(0, times.size)),
    sorted.size == times.size,
    sources.size == times.size
  require every rank, source in sources {
    0 <= source < times.size and sorted[rank] == times[source]
  }

  require every j in 0..sorted.size {
    every i in 0..j {
      sorted[i] < sorted[j] or sorted[i] == sorted[j] and sources[i] < sources[j]
    }
  }

  claim every rank, source in sources {
    plan.start_of(sorted, rank) == plan.start_of(times, source)
  } by {
    same_free_slot(plan, times, sorted, plan.gun_for(times[source]))

    count_by_source(
      sources,
      i => plan.is_ahead(sorted, i, rank),
      i => plan.is_ahead(times, i, source),
    )
  }
}

pub proof fn count_by_source(sources: [Int], f: fn(Int) -> Bool, g: fn(Int) -> Bool) {
  require is_permutation(sources, range_list(0, sources.size)),
    every i, source in sources { f(i) == g(source) }
  claim range_list(0, sources.size).count(f) == range_list(0, sources.size).count(g)
}

proof fn same_free_slot(plan: Plan, times: [Int], sorted: [Int], minute: Int) {
  require minute >= 0,
    every earlier in 0..=minute {
      plan.called_before(sorted, earlier) == plan.called_before(times, earlier)
    }

  claim plan.free_slot(sorted, minute) == plan.free_slot(times, minute)
  decreases minute

  if minute > 0 { same_free_slot(plan, times, sorted, minute - 1) }
}
