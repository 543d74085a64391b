// Coarsens a clinic's table so that each patient's age and town are shared with at least two
// others. The table to publish goes to standard output, sorted by its own text. The report goes to
// standard error, and is for the clinic alone.

import coarsen { Field, Hierarchy, Rules }
import csv

const patients_csv: Str = embed "patients.csv"
const towns_csv: Str = embed "towns.csv"

fn age_ladder(age: Int) -> List<Text> { ["{age}", band(age, 5), band(age, 10), "any"] }

fn band(age: Int, width: Int) -> Text {
  low = age / width * width
  "{low} to {low + width - 1}"
}

fn main() {
  // Each file's first row is its header.
  patients = csv.rows(patients_csv, ',')
  publish(patients[0], patients[1..])
}

fn publish(header: [Text], records: [List<Text>]) {
  towns = csv.rows(towns_csv, ',')
  fields = [
    Field { column: 0, hierarchy: Hierarchy.new(List.filled_by(125, age_ladder)) },
    Field { column: 1, hierarchy: Hierarchy.new(towns[1..]) },
  ]

  rules = Rules { min_group_size: 3, max_withheld: 1, budget: 1000 }
  release = coarsen.release(records, fields, rules)

  // This writer changes no cell, so a spreadsheet may take one such as -ve for a formula.
  var out = csv.Writer.for_programs(',', line_ending: :lf)
  out.write_row(header)
  for record in release.records { out.write_row(record) }
  Console.print(out.take_text().trim_suffix("\n"))

  for at in release.withheld { Log.line("withheld record {at}") }
  Log.line("lost {(release.loss * 100.0).to_fixed(1)}% of the detail")
  if not release.is_finished { Log.line("a larger budget might lose less") }
}
