import system { FakeDisk }

with Fs, Disk, FileInfo, FileControl = FakeDisk.new()

const path = "state/journal.log"
const due_lines = "10:00 reviews off: slow\n10:00 bundles off: slow\n"

test "catching up adds the lines, and erases nothing that was there" (
  earlier: List<u16>,
  offset: u8,
) {
  text = earlier.map(number => "line {number}\n").join("")
  io.make_folders("state")
  io.save(path, text)
  add(".", due_lines, offset)
  expect io.read_text(path) == text + due_lines
}

// A power cut can leave zeros in place of any part of a write.
test "catching up writes over what an interrupted try left" (survives: List<Bool>) {
  var torn = concat(["an earlier line\n"])
  for at, is_kept in survives.first_items(due_lines.size) {
    torn.push(if is_kept { due_lines[at] } else { 0 })
  }

  io.make_folders("state")
  io.save(path, torn)
  add(".", due_lines, 16)
  expect io.read_text(path) == "an earlier line\n" + due_lines
}
