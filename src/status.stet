// The board, as a table for people.
import unicode
import ./board { Board }
import ./features { Features }

pub fn report(board: Board, table: Features?, now: Moment) -> Text {
  rows: List<List<Text>> = board.features.keys().map(name => {
    [name, if board.is_on(name) { "on" } else { "off" }, standing(board, name, now)]
  })

  var text = unicode.format_table(rows, [])
  if table is some(edited) and waiting_line(board, edited) is some(line) { text.add("{line}\n") }
  text
}

// Returns none if the table needn't wait for a pin.
pub fn waiting_line(board: Board, table: Features) -> Text? {
  in_way = Set.of(board.pins_in_way(table))
  if in_way.is_empty() { return none }
  names = board.features.keys().filter(name => in_way.has(name))
  "features.csv is waiting: unpin {names.join(", ")}"
}

fn standing(board: Board, name: Str, now: Moment) -> Text {
  if board.features[name].is_required { return "required" }
  if board.deadlines.get(name) is some(deadline) {
    return "pinned, {minutes_left(deadline, now)}m left"
  }

  if board.pinned.has(name) { return "pinned" }
  if board.trial == name { return "on trial" }
  if board.is_on(name) { return "optional" }
  if board.waits.get(name) is some(wait) {
    "dimmed, with its wait lengthened to {wait}"
  } else {
    "dimmed"
  }
}

fn minutes_left(deadline: Moment, now: Moment) -> Int {
  claim if now >= deadline {
    result == 0
  } else {
    1m * (result - 1) < deadline - now <= 1m * result
  }

  max(deadline - now, 0s).micros().ceil_div(1m.micros())
}
