// The board, as a table for people.
import unicode
import ./board { Board }

pub fn report(board: Board) -> Text {
  rows: List<List<Text>> = board.features.keys().map(name => {
    [name, if board.is_on(name) { "on" } else { "off" }, standing(board, name)]
  })

  unicode.format_table(rows, [])
}

fn standing(board: Board, name: Str) -> Text {
  if board.features[name].is_required { return "required" }
  if board.pinned.has(name) { return "pinned" }
  if board.trial == name { return "on trial" }
  if board.is_on(name) { return "optional" }
  if board.waits.get(name) is some(wait) {
    "dimmed, with its wait lengthened to {wait}"
  } else {
    "dimmed"
  }
}
