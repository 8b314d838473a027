// The race file: the course, the places on it that matter, and the plans to compare.
import json { Json }
import ./course { Hill, Length, Meter }
import ./crowding { ComfortLimit, Stretch }
import ./cutoffs { Cutoff }
import ./times { FinishTime, Minute, hundred_hours }
import ./waves { Plan }

pub data WaterTable { name: Text, at: Meter }

pub data Road {
  name: Text,
  from: Meter,
  to: Meter,
  permit_from: Minute = 0,
  permit_until: Minute,
  // How long the road stays closed after the last runner has left it.
  cleanup_minutes: Int where 0 <= it < hundred_hours / 60 = 0,
  // Whether the road can reopen beside runners who have been moved.
  sidewalk: Bool = false,
} where from < to, "must end after it starts"

// A number of excess runner-minutes.
pub type Margin = Int where it >= 0

pub type Plans = List<Plan> where not it.is_empty(), "needs at least one plan"

pub data Race {
  name: Text,
  length: Length,
  comfortable_density: ComfortLimit,
  hills: List<Hill>,
  stretches: List<Stretch>,
  water_tables: List<WaterTable>,
  roads: List<Road>,
  // Everyone who expects to take this long or less is promised the road.
  time_limit: FinishTime?,
  cutoffs: List<Cutoff>,
  plans: Plans,
  // The name of the plan whose start times have gone out to the runners.
  announced: Text?,
  // Another plan has to save more than this to replace the announced one.
  change_margin: Margin,
}

// A race as it's written, with what may be left out.
data RaceFile {
  name: Text,
  length: Length = 42_195,
  comfortable_density: ComfortLimit = 0.5,
  hills: List<Hill> = [],
  stretches: List<Stretch>,
  water_tables: List<WaterTable> = [],
  // This has no default, so that forgetting the permits can't pass every plan.
  roads: List<Road>,
  time_limit: FinishTime? = none,
  cutoffs: List<Cutoff> = [],
  plans: Plans,
  // These are doubly optional, so that a null isn't taken for a field that was left out.
  announced: Text?? = none,
  change_margin: Margin?? = none,
}

RaceFile is Json

// Guns that are further apart than this were likely miswritten, as 00:10 is for 24:10.
const max_gun_hours = 10

pub data Gun { at: Minute, plan: Text }

pub type RaceError =
  | past_finish(list: Text, meter: Meter)
  | overlap(list: Text, meter: Meter)
  | repeated_name(list: Text, name: Text)
  | no_time_limit
  | null_field(field: Text)
  | unknown_announced(name: Text)
  | margin_without_announced
  | guns_far_apart(earliest: Gun, latest: Gun)

pub RaceError is Shown {
  fn text(self) -> LogLine {
    match self {
      :past_finish(list, meter) => "{list}: meter {meter} is past the finish"
      :overlap(list, meter) => "{list}: two of them overlap at meter {meter}"
      :repeated_name(list, name) => "{list}: two of them are named {name}"
      :no_time_limit => "\"time_limit\": a race with `cutoffs` must have one"
      :null_field(field) => "{field}: can't be null"
      :unknown_announced(name) => "\"announced\": no plan is named {name}"
      :margin_without_announced => "\"change_margin\": only a race with `announced` may have one"
      :guns_far_apart(earliest, latest) => {
        var line: LogLine = "\"plans\": the guns at {earliest.at} (plan {earliest.plan})"
        line.add(" and {latest.at} (plan {latest.plan}) are more than {max_gun_hours} hours apart.")
        line.add(" The hours count on past noon and midnight, as in 13:00 and 24:10")
        line
      }
    }
  }
}

// The hills, stretches and water tables are returned in the order that a runner meets them.
pub fn parse(source: [u8]) -> Race {
  claim if succeeds { result.is_laid_out() }
  claim if succeeds { guns_are_within_ten_hours(result.plans) }

  // The announcement is the file's own, and a margin that's left out is 0.
  claim if succeeds and json.decode_strict<RaceFile>(source) returns file {
    file.announced == result.announced.map(name => some(name))
      and (file.change_margin else some(0)) == some(result.change_margin)
  }

  file = json.decode_strict<RaceFile>(source)
  var race = Race {
    name: take file.name,
    length: file.length,
    comfortable_density: file.comfortable_density,
    hills: take file.hills,
    stretches: take file.stretches,
    water_tables: take file.water_tables,
    roads: take file.roads,
    time_limit: file.time_limit,
    cutoffs: take file.cutoffs,
    plans: take file.plans,
    announced: file.announced else none,
    change_margin: if file.change_margin is some(some(margin)) { margin } else { 0 },
  }

  race.hills.sort_by(hill => hill.from)
  race.stretches.sort_by(stretch => stretch.from)
  race.water_tables.sort_by(table => table.at)

  check_on_course("hills", race.hills.map(hill => hill.to), race.length)
  check_on_course("stretches", race.stretches.map(stretch => stretch.to), race.length)
  check_on_course("water_tables", race.water_tables.map(table => table.at), race.length)
  check_on_course("roads", race.roads.map(road => road.to), race.length)
  check_on_course("cutoffs", race.cutoffs.map(cutoff => cutoff.at), race.length)
  check_apart("hills", race.hills.map(hill => (hill.from, hill.to)))
  check_apart("stretches", race.stretches.map(stretch => (stretch.from, stretch.to)))
  check_names("plans", race.plans.map(plan => plan.name))
  check_names("cutoffs", race.cutoffs.map(cutoff => cutoff.name))
  if race.has_cutoffs() and race.time_limit is none { fail RaceError.no_time_limit }
  check_guns(race.plans)
  check_announcement(race, file.announced, file.change_margin)
  race
}

pub fn Race.has_cutoffs(self) -> Bool { not @cutoffs.is_empty() }

// Whether a runner who expects to take this many seconds is promised the road.
pub fn Race.promises_road(self, seconds: Int) -> Bool {
  @time_limit is some(limit) and seconds <= limit.seconds
}

// The announced plan's index in `plans`.
pub fn Race.announced_plan(self) -> Int? {
  claim match result {
    some(index) => @announced == some(@plans[index].name)
    none => every plan in @plans { @announced != some(plan.name) }
  }

  name = try @announced
  @plans.find_where(plan => plan.name == name)
}

// Whether everything is on the course and in order, as it is in any race that `parse` returns.
pub fn Race.is_laid_out(self) -> Bool {
  @hills.all(hill => hill.to <= @length)
    and @stretches.all(stretch => stretch.to <= @length)
    and @water_tables.all(table => table.at <= @length)
    and @roads.all(road => road.to <= @length)
    and @cutoffs.all(cutoff => cutoff.at <= @length)
    and @water_tables.is_sorted_by(table => table.at)
    and every i in 1..@stretches.size { @stretches[i - 1].to <= @stretches[i].from }
}

pub spec fn guns_are_within_ten_hours(plans: [Plan]) -> Bool {
  every plan in plans {
    every other_plan in plans {
      every wave in plan.waves {
        every other in other_plan.waves { Int(wave.gun) - Int(other.gun) <= 10 * 60 }
      }
    }
  }
}

fn check_on_course(list: Str, meters: [Meter], length: Length) {
  claim succeeds == every meter in meters { meter <= length }

  for meter in meters {
    if meter > length { fail RaceError.past_finish(list, meter) }
  }
}

// Each span is a start and an end, and they're sorted by their starts.
fn check_apart(list: Str, spans: [(Meter, Meter)]) {
  claim succeeds == every i in 1..spans.size { spans[i - 1].1 <= spans[i].0 }

  for i in 1..spans.size {
    if spans[i].0 < spans[i - 1].1 { fail RaceError.overlap(list, spans[i].0) }
  }
}

fn check_names(list: Str, names: [Text]) {
  var seen = Set<Text>()
  for name in names {
    if seen.has(name) { fail RaceError.repeated_name(list, name) }
    seen.add(name)
  }
}

fn check_guns(plans: [Plan]) {
  claim succeeds == guns_are_within_ten_hours(plans)

  // In a tie, these give the plan that's listed first.
  first = plans.min_by(plan => plan.earliest_gun()) else return
  last = plans.max_by(plan => plan.latest_gun()) else return
  earliest = Gun { at: first.earliest_gun(), plan: first.name }
  latest = Gun { at: last.latest_gun(), plan: last.name }
  if latest.at - earliest.at > Minute(max_gun_hours * 60) {
    fail RaceError.guns_far_apart(earliest, latest)
  }
}

// `announced` and `margin` are as the file has them.
fn check_announcement(race: Race, announced: Text??, margin: Margin??) {
  if announced is some(none) { fail RaceError.null_field("announced") }
  if margin is some(none) { fail RaceError.null_field("change_margin") }

  if race.announced is some(name) {
    if race.announced_plan() is none { fail RaceError.unknown_announced(name) }
  } else if margin is not none {
    fail RaceError.margin_without_announced
  }
}
