// The command, which reads an office's folder and prints placements. Only this module uses files.

import cli
import io
import json
import placement { NameProblem, Progression, Records, place }
import system
import time
import zone
import placement/report
import placement/sheets

// Places language learners from what their teachers have observed. FOLDER holds progression.json,
// learners.csv, occasions.csv and observations.csv.
data Options {
  folder: cli.File,
  learner: Text?,  // show this learner's profile, and what to observe next
  on: time.Date?,  // place learners as of this day, and not today
  as_json: Bool,   // print each full placement as a line of JSON
}

Options is cli.Cli {
  folder as "FOLDER", learner as "--learner NAME", on as "--on DATE", as_json as "--json"
}

data Refusal { message: Text }

// Passes a file's text to `parse`, and names the file if that fails.
fn with_file<T: Owned, E: Shown>(folder: Path, name: Str, parse: fn(Str) -> T fails E) -> T {
  text = io.read_text("{folder}/{name}")
  parse(text) catch e { fail Refusal { message: "{name}: {e}" } }
}

fn load(folder: Path) -> Records {
  var office = Records(with_file(folder, "progression.json", text => Progression.from_json(text)))
  with_file(folder, "learners.csv", text => sheets.add_learners(edit office, text))
  with_file(folder, "occasions.csv", text => sheets.add_occasions(edit office, text))
  with_file(folder, "observations.csv", text => sheets.add_observations(edit office, text))
  office
}

// For half of each day, the date in UTC would leave out today's class in Aotearoa.
fn local_today() -> time.Date { zone.local(system.time_zone()).to_local(Clock.now()).date }

fn run(options: Options) {
  office = load(options.folder.path())
  on = options.on else local_today()
  learners = if options.learner is some(name) { [office.learner(name)] } else { office.learners }
  placements = learners.map(learner => place(office.progression, learner, on))
  io.with_stdout(add => {
    if options.as_json {
      for placed in placements { add(json.encode(placed) + "\n") }
    } else if options.learner is none {
      add(report.roster(placements))
    } else {
      for placed in placements { add(report.profile(placed)) }
    }
  })
}

fn main() -> u8 {
  options = cli.read<Options>("placement") catch e { return cli.report(e) }
  run(options) catch e {
    return match e {
      Refusal(refusal) => io.report(1, "placement: {system.unquoted_line(refusal.message)}")
      NameProblem(problem) => io.report(1, "placement: {system.unquoted_line("{problem}")}")
      else => io.report(2, "placement: {e}")
    }
  }

  0
}
