// Why both ways of working out the start queue follow the rule in waves.stet.
part of waves

// Once `gone` runners have crossed the line, `slot` is the one after the last that was taken.
spec fn Plan.is_free_after(self, times: [Int], gone: Int, slot: Int) -> Bool {
  if gone == 0 { return slot == 0 }
  any last in 0..times.size {
    @place_in_queue(times, last) == gone - 1 and @slot_of(times, last) == slot - 1
  }
}

proof fn count_at_most(size: Int, f: fn(Int) -> Bool, g: fn(Int) -> Bool) {
  require every i in 0..size {
    if f(i) { g(i) }
  }

  claim range_list(0, size).count(f) <= range_list(0, size).count(g)
}

proof fn count_less(size: Int, f: fn(Int) -> Bool, g: fn(Int) -> Bool, extra: Int) {
  require every i in 0..size {
    if f(i) { g(i) }
  }

  require 0 <= extra < size, g(extra), not f(extra)
  claim range_list(0, size).count(f) < range_list(0, size).count(g)
  decreases size

  if extra == size - 1 { count_at_most(size - 1, f, g) } else { count_less(size - 1, f, g, extra) }
}

proof fn ahead_has_lower_place(plan: Plan, times: [Int], a: Int, b: Int) {
  require plan.is_ahead(times, a, b)
  claim plan.place_in_queue(times, a) < plan.place_in_queue(times, b)

  count_less(times.size, i => plan.is_ahead(times, i, a), i => plan.is_ahead(times, i, b), a)
}

// A runner's place is after those of all earlier guns' runners, and before those of later ones.
proof fn place_is_by_gun(plan: Plan, times: [Int], runner: Int, minute: Int) {
  require 0 <= runner < times.size
  claim (plan.gun_for(times[runner]) < minute)
    == (plan.place_in_queue(times, runner) < plan.called_before(times, minute))

  if plan.gun_for(times[runner]) < minute {
    count_less(
      times.size,
      i => plan.is_ahead(times, i, runner),
      i => 0 <= i < times.size and plan.gun_for(times[i]) < minute,
      runner,
    )
  } else {
    count_at_most(
      times.size,
      i => 0 <= i < times.size and plan.gun_for(times[i]) < minute,
      i => plan.is_ahead(times, i, runner),
    )
  }
}

proof fn sorted_queue_has_places(plan: Plan, times: [Int], queue: [Int]) {
  require is_permutation(queue, range_list(0, times.size))
  require every b in 0..queue.size {
    every a in 0..b { plan.is_ahead(times, queue[a], queue[b]) }
  }

  claim queue.size == times.size
  claim every place, runner in queue {
    0 <= runner < times.size and plan.place_in_queue(times, runner) == place
  } by {
    prove queue[..place].count(i => plan.is_ahead(times, i, runner)) == place
    prove queue[place..].count(i => plan.is_ahead(times, i, runner)) == 0
    prove queue.count(i => plan.is_ahead(times, i, runner)) == place
  }

  claim every runner in 0..times.size {
    0 <= plan.place_in_queue(times, runner) < queue.size
      and queue[plan.place_in_queue(times, runner)] == runner
  } by {
    prove range_list(0, times.size)[runner] == runner
    prove queue.has(runner)
  }
}

// The line catches up while no gun calls anyone.
proof fn quiet_minutes(plan: Plan, times: [Int], from: Int, to: Int) {
  require 0 <= from <= to
  require every minute in from..=to {
    plan.called_before(times, minute) == plan.called_before(times, from)
  }

  claim plan.free_slot(times, to) == max(to * plan.runners_per_minute, plan.free_slot(times, from))
  decreases to - from

  if from < to {
    quiet_minutes(plan, times, from, to - 1)
    unfold plan.free_slot(times, to)
  }
}

// The next runner takes the next slot, unless they have to wait for their gun.
proof fn next_slot(plan: Plan, times: [Int], runner: Int, free: Int) {
  require 0 <= runner < times.size
  require plan.is_free_after(times, plan.place_in_queue(times, runner), free)
  claim plan.slot_of(times, runner)
    == max(plan.gun_for(times[runner]) * plan.runners_per_minute, free)

  gun = plan.gun_for(times[runner])
  place = plan.place_in_queue(times, runner)
  if place == 0 {
    prove every minute in 0..=gun { plan.called_before(times, minute) == 0 } by {
      place_is_by_gun(plan, times, runner, minute)
    }

    quiet_minutes(plan, times, 0, gun)
    unfold plan.free_slot(times, 0)
  } else {
    prove every last in 0..times.size {
      if plan.place_in_queue(times, last) == place - 1 {
        plan.slot_of(times, runner)
          == max(gun * plan.runners_per_minute, plan.slot_of(times, last) + 1)
      }
    } by {
      slot_follows(plan, times, last, runner)
    }
  }
}

proof fn slot_follows(plan: Plan, times: [Int], last: Int, runner: Int) {
  require 0 <= last < times.size, 0 <= runner < times.size
  require plan.place_in_queue(times, runner) == plan.place_in_queue(times, last) + 1
  claim plan.slot_of(times, runner)
    == max(plan.gun_for(times[runner]) * plan.runners_per_minute, plan.slot_of(times, last) + 1)

  (earlier, gun) = (plan.gun_for(times[last]), plan.gun_for(times[runner]))
  place_is_by_gun(plan, times, last, earlier)
  place_is_by_gun(plan, times, runner, earlier)
  if earlier < gun {
    prove every minute in earlier + 1..=gun {
      plan.called_before(times, minute) == plan.place_in_queue(times, runner)
    } by {
      place_is_by_gun(plan, times, last, minute)
      place_is_by_gun(plan, times, runner, minute)
    }

    quiet_minutes(plan, times, earlier + 1, gun)
    unfold plan.free_slot(times, earlier + 1)
    prove (earlier + 1) * plan.runners_per_minute <= gun * plan.runners_per_minute
  }
}

proof fn minute_is_later(gun: Int, opened: Int, crossed: Int, rate: Int) {
  require crossed >= 0, rate >= 1
  claim (gun > opened + crossed / rate) == (gun * rate > opened * rate + crossed)
}

proof fn second_of_slot(opened: Int, crossed: Int, rate: Int) {
  require opened >= 0, crossed >= 0, rate >= 1
  claim opened * 60 + crossed * 60 / rate == (opened * rate + crossed) * 60 / rate
}

proof fn start_is_after_gun(plan: Plan, times: [Int], runner: Int) {
  require 0 <= runner < times.size
  claim plan.slot_of(times, runner) >= plan.gun_for(times[runner]) * plan.runners_per_minute
  claim plan.start_of(times, runner) >= 60 * plan.gun_for(times[runner])

  gun = plan.gun_for(times[runner])
  place_is_by_gun(plan, times, runner, gun)
  second_of_slot(
    gun,
    plan.slot_of(times, runner) - gun * plan.runners_per_minute,
    plan.runners_per_minute,
  )
}

proof fn idle_slots_grow(plan: Plan, times: [Int], from: Int, to: Int) {
  require 0 <= from <= to
  claim plan.free_slot(times, from) - plan.called_before(times, from)
    <= plan.free_slot(times, to) - plan.called_before(times, to)
  decreases to - from

  if from < to {
    idle_slots_grow(plan, times, from, to - 1)
    unfold plan.free_slot(times, to)
  }
}

proof fn slots_are_spaced(a: Int, b: Int, rate: Int) {
  require 0 <= a <= b, rate >= 1
  claim a * 60 / rate <= b * 60 / rate
  claim if b >= a + rate { b * 60 / rate >= a * 60 / rate + 60 }
}
