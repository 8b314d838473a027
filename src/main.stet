// The command line. Only this module reads files or prints.
import cli
import io
import system
import ./exports
import ./forecasts { Forecast }
import ./outcomes
import ./race as race_file { Race }
import ./report
import ./runners as entry_list { Runner }
import ./sample
import ./start_list { StartList }
import ./timeline { Timeline }
import ./times { Minute }

// No command prints anything for a race file whose guns are more than 10 hours apart.
claim before io.with_stdout(_) {
  race_file.parse never failed
    and every race_file.parse(_) returned race { race_file.guns_are_within_ten_hours(race.plans) }
}

claim never uses Console except [io.with_stdout, cli.read, cli.report]

// Compares plans for starting a marathon by how badly they crowd the course.
type Command =
  // report crowding, water demand and road closures, and recommend a plan
  | compare(race: cli.File, runners: cli.File)
  // print one plan's counts, crowding and water demand for each minute, as CSV
  | timeline(race: cli.File, runners: cli.File, TimelineOptions)
  // print where every runner is at one time, as CSV
  | positions(race: cli.File, runners: cli.File, PositionsOptions)
  // print a made-up entry list, as CSV
  | sample(SampleOptions)

data TimelineOptions {
  plan: Text,  // the plan to follow
}

data PositionsOptions {
  plan: Text,  // the plan to follow
  at: Minute,  // the time of day
}

data SampleOptions {
  runners: Int where it >= 1 = 40_000,  // the size of the field
  seed: u64 = 1,                        // the same seed gives the same field
}

Command is cli.Cli
TimelineOptions is cli.Cli { plan as "--plan NAME" }
PositionsOptions is cli.Cli { plan as "--plan NAME", at as "--at HH:MM" }
SampleOptions is cli.Cli

const exit_no_plan = 1
const exit_bad_input = 2
const exit_output_lost = 3

data BadInput { message: Text }

fn read_race(file: cli.File) -> Race {
  source = io.read(file.path()) catch e { fail BadInput { message: "{e.unquoted()}" } }
  race_file.parse(source) catch e { fail BadInput { message: "{file}: {e}" } }
}

fn read_text(file: cli.File) -> Text {
  io.read_text(file.path()) catch e { fail BadInput { message: "{e.unquoted()}" } }
}

fn read_runners(file: cli.File) -> List<Runner> {
  text = read_text(file)
  entry_list.parse(text) catch e { fail BadInput { message: "{file}: {e}" } }
}

fn read_forecasts(file: cli.File) -> List<Forecast> {
  text = read_text(file)
  forecasts.parse(text) catch e { fail BadInput { message: "{file}: {e}" } }
}

fn start_list_for(race: Race, listed: [Runner], plan_name: Str) -> StartList {
  plan = race.plans.first_where(plan => plan.name == plan_name) else {
    names = race.plans.map(plan => plan.name).join(", ")
    fail BadInput { message: "no plan is named {plan_name}. The race has {names}" }
  }

  StartList.new(race, plan, listed) catch e { fail BadInput { message: "{e}" } }
}

fn print(text: Str) { io.with_stdout(add => add(text)) }

fn print_comparison(race: Race, take runners: List<Forecast>) -> u8 {
  field_size = runners.size
  comparison = outcomes.compare(race, runners) catch e { fail BadInput { message: "{e}" } }
  io.with_stdout(add => report.write(race, field_size, comparison, add))
  if comparison.recommended is none { exit_no_plan } else { 0 }
}

fn print_timeline(race: Race, runners: [Runner], options: TimelineOptions) {
  start_list = start_list_for(race, runners, options.plan)
  print(exports.timeline_csv(race, Timeline.new(race, take start_list.field)))
}

fn print_positions(race: Race, runners: [Runner], options: PositionsOptions) {
  start_list = start_list_for(race, runners, options.plan)
  print(exports.positions_csv(race, start_list, options.at))
}

fn run(command: Command) -> u8 {
  match command {
    :compare(race, runners) => return print_comparison(read_race(race), read_forecasts(runners))
    :timeline(race, runners, options) =>
      print_timeline(read_race(race), read_runners(runners), options)
    :positions(race, runners, options) =>
      print_positions(read_race(race), read_runners(runners), options)
    :sample(options) => print(sample.entry_list(options.runners, options.seed))
  }

  0
}

fn main() -> u8 {
  command = cli.read<Command>("marathon") catch e { return cli.report(e) }
  run(command) catch e {
    match e {
      BadInput(bad) => io.report(exit_bad_input, "marathon: {system.unquoted_line(bad.message)}")
      io.Error(lost) => io.report(exit_output_lost, "marathon: the output is incomplete: {lost}")
    }
  }
}
