import system { FakeDisk }
import ./helpers { shop_rows, table_of }

with Fs, Disk, FileInfo, FileControl = FakeDisk.new()

const path = "state/journal.log"

test "a journal that's put back while lines are waiting keeps its own" {
  Fs.files["{path}/in-the-way"] = []
  expect change(".", (edit board) => board.adopt(table_of(shop_rows))) fails Problem { .. }

  // It's a little longer than the place where the waiting lines were to go.
  earlier = "an earlier line\n".repeat(journal.size(".") / 16 + 1)
  io.remove_tree(path)
  io.save(path, earlier)
  change(".", (edit _) => {})
  told = io.read_text(path)
  expect told.starts_with(earlier) and told.count("new in the table") == 5
}
