import system { FakeDisk }
import ./helpers { shop_rows, table_of }

with Fs, Disk, FileInfo, FileControl = FakeDisk.new()

const journal = "state/journal.log"

test "a journal that's put back while lines are waiting keeps its own" {
  Fs.files["{journal}/in-the-way"] = []
  expect change(".", (edit board) => board.adopt(table_of(shop_rows))) fails Problem { .. }

  // It's a little longer than the place where the waiting lines were to go.
  earlier = "an earlier line\n".repeat(journal_size(".") / 16 + 1)
  io.remove_tree(journal)
  io.save(journal, earlier)
  change(".", (edit _) => {})
  told = io.read_text(journal)
  expect told.starts_with(earlier) and told.count("new in the table") == 5
}

const due_lines = "10:00 reviews off: slow\n10:00 bundles off: slow\n"

test "catching up adds the lines, and erases nothing that was there" (
  earlier: List<u16>,
  offset: u8,
) {
  text = earlier.map(number => "line {number}\n").join("")
  io.make_folders("state")
  io.save(journal, text)
  add_to_journal(".", due_lines, offset)
  expect io.read_text(journal) == text + due_lines
}

// A power cut can leave zeros in place of any part of a write.
test "catching up writes over what an interrupted try left" (survives: List<Bool>) {
  var torn = concat(["an earlier line\n"])
  for at, is_kept in survives.first_items(due_lines.size) {
    torn.push(if is_kept { due_lines[at] } else { 0 })
  }

  io.make_folders("state")
  io.save(journal, torn)
  add_to_journal(".", due_lines, 16)
  expect io.read_text(journal) == "an earlier line\n" + due_lines
}
