// Short ways for tests to write races, runners, waves and cut-offs, and to catch a refusal.
import json
import sim
import ./cutoffs { Cutoff }
import ./forecasts
import ./packs { Packs }
import ./race { Race }
import ./runners { Runner }
import ./squads { Lineup, line_up }
import ./times { Delay, FinishTime, Minute }
import ./waves { Plan, Wave }

// The message that `reading` fails with, or "accepted".
pub fn refusal_of<T, E: Shown>(reading: fn() -> T fails E) -> Text {
  _ = reading() catch e { return "{e}" }
  "accepted"
}

// A flat course with nothing on it, and one plan that starts a runner a minute from midnight.
pub fn bare_race(length: Int = 1000) -> Race {
  Race {
    name: "Dash",
    length,
    comfortable_density: 0.5,
    hills: [],
    stretches: [],
    water_tables: [],
    roads: [],
    time_limit: none,
    cutoffs: [],
    plans: [Plan { name: "A", runners_per_minute: 1, waves: [wave(0)] }],
    announced: none,
    change_margin: 0,
  }
}

pub fn announcing(race: Race, plan: Int, margin: Int) -> Race {
  Race { ..race, announced: race.plans[plan].name, change_margin: margin }
}

// Only the fields that a race file must have.
const bare_file = `
  {"name": "Short", "stretches": [], "roads": [],
   "plans": [{"name": "p", "runners_per_minute": 1, "waves": [{"gun": "08:00"}]}]}
  `

// A race file. Each layer is a whole JSON object, whose fields replace those of `bare_file` and of
// the layers before it.
pub fn race_file_of(layers: [Str]) -> Text {
  var file = json.parse(bare_file).tree()
  for layer in layers {
    fields = json.parse(layer)
    for field in fields.root().entries() { _ = file.put(field.name, field.value.tree()) }
  }

  file.json()
}

// Runners who hold an even pace, by their finish times in seconds.
pub fn even_runners(times: [Int]) -> List<Runner> {
  List.filled_by(times.size, i => Runner {
    bib: "{i + 1}",
    finish: FinishTime { seconds: times[i] },
    fade: 0,
  })
}

pub fn any_runners(count: Int, slowest_seconds: Int) -> List<Runner> {
  List.filled_by(count, i => {
    finish = FinishTime { seconds: 1 + Sim.below(slowest_seconds) }
    Runner { bib: "{i + 1}", finish, fade: Sim.below(100) }
  })
}

pub fn fastest_first(runners: [Runner]) -> List<Runner> {
  runners.sorted_by(runner => runner.finish.seconds)
}

pub fn wave(gun: Int, under: Int? = none) -> Wave {
  Wave { gun: Minute(gun), under: under.map(seconds => FinishTime { seconds }) }
}

pub fn lineup_of(packs: Packs, plan: Plan) -> Lineup {
  spec starts = plan.starts_of(forecasts.times_of(packs.field))
  line_up(packs, plan.releases(packs.field), proof_only(starts))
}

// A line that's worked one slot at a time, and shares no code with the real one.
pub fn plain_starts(plan: Plan, times: [Int]) -> List<Int> {
  guns = times.map(time => {
    wave = plan.waves.count(wave => wave.under is some(limit) and time >= limit.seconds)
    Int(plan.waves[wave].gun)
  })

  rate = plan.runners_per_minute
  var waiting = List.filled_by(times.size, i => i), starts = List.filled(times.size, 0)
  var slot = (guns.min() else 0) * rate
  while waiting.find_min_by(i => (guns[i], times[i], i)) is some(next) {
    if guns[waiting[next]] * rate <= slot { starts[waiting.remove(next)] = slot * 60 / rate }
    slot += 1
  }

  starts
}

// From one wave to twelve, whose limits are `step` apart and whose guns fire in any order.
pub fn any_waves(first_limit: Int, step: Int, last_gun: Int) -> List<Wave> {
  count = 1 + Sim.below(12)
  List.filled_by(
    count,
    i => wave(Sim.below(last_gun + 1), if i < count - 1 { first_limit + i * step } else { none }),
  )
}

pub fn cutoff_at(at: Int, minute: Int) -> Cutoff {
  Cutoff { name: "Gate", at, time: Minute(minute), after_last_start: none }
}

pub fn cutoff_after(at: Int, minutes: Int) -> Cutoff {
  Cutoff { name: "Sweep", at, time: none, after_last_start: Delay { minutes } }
}

// Different bibs, in the order that equal times start in. They often share a long beginning.
pub fn any_bibs(most: Int) -> List<Text> {
  var letters: List<Text> = ["0", "9", "A", "a", "é", "1 1", "1,"], bibs = Set<Text>()
  if Sim.below(4) == 0 { letters.push("\"") }
  stem = sim.one_of(["", "", "WAVE-2", "HARBOR-2027-A"])
  for _ in 0..=Sim.below(most) {
    ending = List.filled_by(1 + Sim.below(4), _ => sim.one_of(letters)).join("")
    bibs.add(sim.one_of([stem, stem, "HARBOR-2026-B"]) + ending)
  }

  bibs.keys().sorted().sorted_by(bib => bib.size)
}

// The numbers below `count`, in any order.
pub fn any_order(count: Int) -> List<Int> {
  var order = List<Int>()
  for index in 0..count { order.insert(index - Sim.below(index + 1), index) }
  order
}

// The text as a cell of CSV, with or without spaces and quotes around it.
pub fn any_cell(text: Str) -> Text {
  padded = sim.one_of(["", " ", "\t"]) + text + sim.one_of(["", "  "])
  if not text.has('"') and not text.has(',') and Sim.below(2) == 0 { return padded }
  "\"{padded.replace("\"", "\"\"")}\""
}
