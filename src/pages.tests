import system { FakeDisk }
import ./fixtures { write }

with Fs, Disk, FileInfo, FileControl = FakeDisk.new()

fn reopen() -> Pages { Pages.open(io.open_to_write("pages")) }

// Writes a file whose pages begin with the words 10 and 11.
fn write_two_pages() {
  var pages = reopen()
  for mark in [u32(10), 11] { pages.set_word(pages.add(), 0, mark) }
  write(pages.changes())
}

test "only the pages that changed are written, and they read back" {
  write_two_pages()
  var pages = reopen()
  expect pages.count == 2 and pages.word(0, 0) == 10
  pages.set_word(0, 0, 10)
  pages.set_word(1, 0, 12)
  expect pages.changes().bodies.keys() == [1]

  var before = reopen()
  expect before.word(1, 0) == 11

  write(pages.changes())
  var after = reopen()
  expect after.word(0, 0) == 10 and after.word(1, 0) == 12
}

test "changes can be read before they're written" {
  write_two_pages()
  var pages = reopen()
  pages.set_word(0, 0, 20)
  pages.set_word(pages.add(), 0, 22)

  var view = Pages.open_with(io.open("pages"), pages.changes())
  expect view.count == 3 and view.changes().bodies.is_empty()
  expect view.word(0, 0) == 20 and view.word(1, 0) == 11 and view.word(2, 0) == 22
}

test "a flipped bit is noticed" (at: u16, bit: u8) {
  write_two_pages()
  Fs.files["pages"][page_size + Int(at) % page_size] ^= u8(1) << (bit % 8)
  var pages = reopen()
  expect pages.word(1, 0) fails Damaged { what: "page 1 has the wrong checksum" }
}

test "a page that's in the wrong place, zeroed or cut short is noticed" {
  write_two_pages()
  first = copy Fs.files["pages"][..page_size]
  Fs.files["pages"] = concat([first, first, List.filled(page_size, u8(0)), first[..100]])
  var pages = reopen()
  expect pages.word(1, 0) fails Damaged { what: "page 1 has the wrong checksum" }
  expect pages.word(2, 0) fails Damaged { what: "page 2 has the wrong checksum" }
  expect pages.word(3, 0) fails Damaged { what: "page 3 is missing" }
}

test "changes don't belong to a file whose new pages are others, or that has more" {
  write_two_pages()
  var pages = reopen()
  pages.set_word(pages.add(), 0, 12)
  changes = pages.changes()
  expect changes.belong_to(io.open("pages"))
  write(changes)
  expect changes.belong_to(io.open("pages"))

  var later = reopen()
  later.set_word(if each(false, true) { later.add() } else { 2 }, 0, 13)
  write(later.changes())
  expect not changes.belong_to(io.open("pages"))
}
