// Adds learners, occasions and observations to the records from CSV, as a spreadsheet saves it.

pub module

import csv
import time
import ./placement { Observation, Occasion, Outcome, Records }
import ./src/names

pub data RowProblem { line: Int, message: Text }

pub RowProblem is Shown {
  fn text(self) -> Text { "line {@line}: {@message}" }
}

data LearnerRow is csv.Csv { learner: Text }
data OccasionRow is csv.Csv { occasion: Text, date: time.Date, setting: Text }

data ObservationRow is csv.Csv {
  learner: Text,
  ability: Text,
  outcome: Text,
  occasion: Text,
  teacher: Text,
}

data UnknownOutcome { written: Text }

UnknownOutcome is Shown {
  fn text(self) -> Text {
    "the outcome must be \"shown\" or \"not yet\", not \"{@written}\""
  }
}

// Each of these stops at the first row that it refuses, and keeps the rows above it.
pub fn add_learners(edit office: Records, text: Str)
    fails RowProblem | csv.ParseError | csv.RecordError {
  each_row(text, (row: LearnerRow) => office.add_learner(row.learner))
}

pub fn add_occasions(edit office: Records, text: Str)
    fails RowProblem | csv.ParseError | csv.RecordError {
  each_row(text, (row: OccasionRow) => {
    office.add_occasion(Occasion { name: row.occasion, date: row.date, setting: row.setting })
  })
}

pub fn add_observations(edit office: Records, text: Str)
    fails RowProblem | csv.ParseError | csv.RecordError {
  each_row(text, (row: ObservationRow) => {
    ObservationRow { learner, ability, outcome, occasion, teacher } = row
    office.observe(Observation {
      learner,
      ability,
      outcome: read_outcome(outcome),
      occasion,
      teacher,
    })
  })
}

fn each_row<Row: csv.Csv + Owned, E: Shown>(text: Str, add: fn(Row) fails E) {
  var reader = csv.named_reader(text, ',')
  reader.rename_columns(names.key)

  // Without this, a file with one row and no headings would be read as having no rows.
  if csv.column_names<Row>().first_where(name => not reader.names.has(name)) is some(missing) {
    fail RowProblem { line: 1, message: "there's no column headed \"{missing}\"" }
  }

  while reader.next() {
    // Spreadsheets save a row that was cleared as a line of commas.
    if reader.row.all(cell => cell.is_blank()) { continue }
    row = reader.decode<Row>(csv.RecordOptions { trim_cells: true })
    add(row) catch e { fail RowProblem { line: reader.line, message: "{e}" } }
  }
}

// A blank is refused like any other word, so that it can't be taken for a failure.
fn read_outcome(written: Str) -> Outcome {
  match names.key(written) {
    "shown" => :shown
    "not yet" | "not_yet" => :not_yet
    else => fail UnknownOutcome { written }
  }
}
