// A file of fixed-size pages, each of which ends with a checksum. Pages are read when they're first
// needed, and changes stay in memory until `write_in_place`.
import bytes { Bytes }
import crc
import io
import xxh

pub const page_size = 4096
pub const body_size = page_size - 4

// The part of a page that's left for records.
pub type Body = List<u8> where it.size == body_size
pub type WordIndex = Int where 0 <= it < body_size / 4

// The files don't hold what this program wrote.
pub data Damaged { what: Text }

// Someone who took no lock has put other pages in the place of those that were being read.
pub data Replaced {}

pub data Changes {
  old_count: u32,
  // The new contents of every page that an edit has changed. Those from `old_count` on are new.
  bodies: Map<u32, Body>,
  // The checksum of every page that it read, as it found it. An earlier version's log has none.
  basis: Map<u32, u32> = Map(),
}

pub Changes is Bytes

pub type Pages {
  file: io.File,
  // The file's identity, size and time when it was opened.
  pub readonly found: io.Stat,
  old_count: u32,
  pub readonly count: u32,
  cache: Map<u32, Body> = Map(),
  changed: Set<u32> = Set(),
  basis: Map<u32, u32> = Map(),
}
  claim every number in @changed { @cache.has(number) }
  // A page in memory is marked when it changes, and stays marked.
  claim every method {
    (every number, body in old @cache { @changed.has(number) or @cache.get(number) == body })
      and every number in old @changed { @changed.has(number) }
  }

// The word at this position, or none if its page hasn't been read yet.
pub spec fn Pages.known(self, number: u32, at: WordIndex) -> u32? {
  if @cache.get(number) is some(body) { body.load_le32(4 * at) } else { none }
}

pub fn Pages.open(take file: io.File) -> Pages {
  found = file.stat()
  count = u32.of(found.size.ceil_div(page_size)) else fail Damaged { what: "the file is too long" }
  Pages { file, found, old_count: count, count }
}

// Reads the file as it will be once these changes are written, however many of them already are.
pub fn Pages.open_with(take file: io.File, take changes: Changes) -> Pages {
  count = changes.new_count()
  found = file.stat()
  Pages { file, found, old_count: count, count, cache: changes.bodies }
}

// Returns the 32-bit word at this position in a page.
pub fn Pages.word(edit self, number: u32, at: WordIndex) -> u32 {
  claim if succeeds { @known(number, at) == result }
  claim every page: u32 {
    every other: WordIndex {
      if (old self).known(page, other) is some(was) { @known(page, other) == was }
    }
  }

  @cache
    .get_or_insert_by(number, () => read_page(@file, @found, number, edit @basis))
    .load_le32(4 * at)
}

pub fn Pages.set_word(edit self, number: u32, at: WordIndex, word: u32) {
  claim if succeeds { @known(number, at) == word }
  claim every page: u32 {
    every other: WordIndex {
      if (page != number or other != at) and (old self).known(page, other) is some(was) {
        @known(page, other) == was
      }
    }
  }

  if @word(number, at) == word { return }
  @cache[number].store_le32(4 * at, word)
  @changed.add(number)
}

// Adds a page of zeros at the end, and returns its number.
pub fn Pages.add(edit self) -> u32 {
  require not @cache.has(@count)
  claim every page: u32 {
    every at: WordIndex {
      if (old self).known(page, at) is some(was) { @known(page, at) == was }
    }
  }

  number = @count
  @cache[number] = List.filled(body_size, u8(0))
  @changed.add(number)
  @count += 1
  number
}

// A hash of the changed pages, or none if they're all as they were found.
pub fn Pages.hash_of_changes(self, seed: u32) -> u32? {
  if @changed.all(number => @basis.get(number) == checksum(number, @cache[number])) { return none }

  var hash = xxh.Xxh32.new(seed)
  for number in @changed.keys().sorted() {
    hash.add(number.le_bytes())
    hash.add(@cache[number])
  }

  hash.digest()
}

pub fn Pages.changes(self) -> Changes {
  // Every page that's marked is there, as it is now.
  claim every number in @changed { result.bodies.get(number) == @cache.get(number) }

  numbers = @changed.keys().sorted()
  Changes {
    old_count: @old_count,
    bodies: Map.of(numbers, number => (number, copy @cache[number])),
    basis: @basis,
  }
}

// Whether these changes were made from this file: each page that the edit read or added is as it
// found it, or as it left it. One that's torn or missing can't say, and is written again or
// reported later.
pub fn Changes.belong_to(self, file: io.File) -> Bool {
  if file.size() > offset_of(@new_count()) { return false }

  for number in @basis.keys() + @bodies.keys().filter(number => number >= @old_count) {
    page = file.read_exact(offset_of(number), page_size) else continue
    body = unseal(number, page) else continue
    if @basis.get(number) != checksum(number, body) and @bodies.get(number) != body { return false }
  }

  true
}

fn Changes.new_count(self) -> u32 {
  var count = @old_count
  while @bodies.has(count) { count += 1 }
  count
}

// A crash may leave any part of this done, and it's then safe to call it again. `found` describes
// the file as it is now, and is kept up to date.
pub fn write_in_place(file: io.File, edit found: io.Stat, changes: Changes) {
  // Each page is written in its own place, with its checksum.
  claim if succeeds {
    every number, body in changes.bodies { was_written(number, body) }
  }

  // Nothing that was written is cut off, nor any page that was there before the edit.
  claim before io.File.resize(_, size) {
    size == Int(changes.old_count) * page_size and not io.File.write_at called
  }

  // The sync comes last, so it covers every write.
  claim if succeeds { io.File.sync returned _ }
  claim before io.File.write_at(_, _, _) { not io.File.sync called }

  // Pages that an earlier try added are cut off first. If their sync failed, the file system may
  // never save them, even when they're written again.
  old_size = offset_of(changes.old_count)
  if found.size < old_size {
    fail Damaged { what: "the file is shorter than the log says" }
  }

  if found.size > old_size { file.resize(old_size) }

  for number, body in changes.bodies {
    file.write_at(offset_of(number), seal(number, body))
    found = file.stat()

    // The file's time can't show a copy that's made between two writes, but that undoes the first.
    first = changes.bodies.key_at(0)
    if file.read_exact(offset_of(first), page_size) != seal(first, changes.bodies[first]) {
      fail Damaged { what: "its pages were replaced while an edit was being written to them" }
    }
  }

  file.sync() catch io.Error { reason: :missing, .. } { fail Replaced {} }  // It has no name left.
}

spec fn was_written(number: u32, body: Body) -> Bool {
  any io.File.write_at(_, at, page) returned _ {
    at == Int(number) * page_size and unseal(number, page) == body
  }
}

pub fn seal(number: u32, body: Body) -> List<u8> {
  // What's sealed reads back.
  claim unseal(number, result) == body

  var page: List<u8> = copy body
  page.put_le32(checksum(number, body))
  page
}

fn unseal(number: u32, page: [u8]) -> Body? {
  if page.size != page_size { return none }
  body = page[..body_size]
  if page.load_le32(body_size) == checksum(number, body) { copy body } else { none }
}

// It covers the page's number, so that a page in the wrong place counts as damaged.
fn checksum(number: u32, body: [u8]) -> u32 { crc.crc32c(crc.crc32c(0, number.le_bytes()), body) }

fn offset_of(number: u32) -> Int { Int(number) * page_size }

// Notes the page's checksum in `basis`.
fn read_page(file: io.File, found: io.Stat, number: u32, edit basis: Map<u32, u32>) -> Body {
  bytes_read = file.read_exact(offset_of(number), page_size)
  if file.stat() != found { fail Replaced {} }
  page = bytes_read else fail Damaged { what: "page {number} is missing" }
  body = unseal(number, page) else fail Damaged { what: "page {number} has the wrong checksum" }
  basis[number] = page.load_le32(body_size)
  body
}
