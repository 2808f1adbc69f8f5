// The table of features: what each is worth, what it needs, and the load that it causes.
import csv
import graph
import io
import json { Json }
import ./problem { Problem }

pub data Feature {
  is_required: Bool = false,
  value: u32 = 0,
  needs: List<Text> = [],
  // The load on each service that it leans on. Only the proportions within one service matter.
  loads: Map<Text, Load> = Map(),
}

pub Feature is Json

pub type Load = u32 where it > 0

// The features by name, in the table's order.
pub type Features = Map<Text, Feature>

const fixed_columns: List<Text> = ["feature", "kind", "value", "needs"]
const load_prefix = "load:"

// Names are separated by spaces in the table, and are printed in the journal as they are.
pub fn is_name(text: Str) -> Bool {
  not text.is_empty() and not text.chars.any(c => c.is_space() or c.is_unsafe_to_print())
}

pub fn read(folder: Path) -> Features {
  text = io.read_text("{folder}/features.csv")
  parse(text) catch e { fail Problem { message: "features.csv: {e.message}" } }
}

pub fn parse(text: Str) -> Features {
  features = read_rows(text) catch csv.ParseError(e) { fail Problem { message: "{e}" } }
  check_needs(features)
  features
}

fn read_rows(text: Str) -> Features {
  var rows = csv.named_reader(text, ','), features = Features()
  rows.rename_columns(name => name.trim())
  check_columns(rows.names)

  while rows.next() {
    if rows.row.all(cell => cell.is_blank()) { continue }
    (name, feature) = read_row(rows) catch e {
      fail Problem { message: "line {rows.line}: {e.message}" }
    }

    if features.has(name) {
      fail Problem { message: "line {rows.line}: {name} is listed twice" }
    }

    features[name] = feature
  }

  features
}

fn check_columns(columns: [Text]) {
  for column in fixed_columns {
    if not columns.has(column) { fail Problem { message: "there's no column named {column}" } }
  }

  for column in columns {
    if not fixed_columns.has(column) and not column.starts_with(load_prefix) {
      fail Problem { message: "the column '{column}' is unknown; a service's is load:SERVICE" }
    }
  }
}

fn read_row(row: csv.Reader) -> (Text, Feature) {
  name = cell(row, "feature")
  if not is_name(name) {
    fail Problem { message: "a feature's name has to be one word" }
  }

  is_required = match cell(row, "kind") {
    "required" => true
    "optional" => false
    else => fail Problem { message: "kind has to be required or optional" }
  }

  value = number(row, "value")
  if value is none and not is_required {
    fail Problem { message: "an optional feature has to have a value" }
  }

  var loads = Map<Text, Load>()
  for column in row.names {
    service = column.strip_prefix(load_prefix) else continue
    if number(row, column) is some(load) and load > 0 { loads[service] = load }
  }

  needs: List<Text> = cell(row, "needs").words().map(need => copy need)
  (name, Feature { is_required, value: value else 0, needs, loads })
}

fn cell(row: csv.Reader, column: Str) -> Text {
  (row.get(column) else panic("the columns have been checked")).trim()
}

// Returns none for an empty cell.
fn number(row: csv.Reader, column: Str) -> u32? {
  text = cell(row, column)
  if text.is_empty() { return none }
  if text.parse_digits(10) is some(digits) and u32.of(digits) is some(number) { return number }
  fail Problem { message: "{column} has to be a whole number from 0 to {u32.max_value()}" }
}

// Features that needed each other could never be restored one at a time.
fn check_needs(features: Features) {
  var edges = List<(Text, Text)>()
  for name, feature in features {
    for need in feature.needs {
      if not features.has(need) {
        fail Problem { message: "{name} needs {need}, which isn't in the table" }
      }

      edges.push((name, need))
    }
  }

  if graph.dependency_order(features.keys(), edges) is :cycle(names) {
    fail Problem { message: "these features need each other in a circle: {names.join(", ")}" }
  }
}
