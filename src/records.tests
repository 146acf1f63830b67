import system { FakeDisk }
import ./fixtures { new_records, reopen, written }

with Fs, Disk, FileInfo, FileControl = FakeDisk.new()

test "records fill one page after another, and read back" {
  var records = new_records()
  for id in 1..300 {
    expect records.add(if id % 2 == 0 { :guest } else { :bed }) == id
  }

  records = written(records)
  expect Fs.files["pages"].size == 3 * pages.page_size
  for id in 1..300 {
    expect records.kind(u32(id)) == if id % 2 == 0 { :guest } else { :bed }
  }
}

test "freed records are used again before the file grows" {
  var records = new_records()
  for _ in 1..=3 { _ = records.add(:guest) }
  records.free(1, :guest)
  records.free(3, :guest)

  records = written(records)
  expect [records.add(:bed), records.add(:bed), records.add(:bed)] == [3, 1, 4]
}

test "a record can't be used as another kind, or freed twice" {
  var records = new_records()
  id = records.add(:guest)
  expect records.link(id, :next_free) fails Damaged { what: "record 1 isn't a free record" }
  records.free(id, :guest)
  expect records.free(id, :guest) fails Damaged { what: "record 1 isn't a guest record" }
}

test "a file that has lost a whole page is refused" {
  var records = new_records()
  for _ in 0..200 { _ = records.add(:guest) }
  _ = written(records)
  Fs.files["pages"].truncate(pages.page_size)
  expect reopen() fails Damaged { what: "the file has 1 pages and should have 2" }
}

test "a file in another format is refused" {
  var records = new_records()
  records.set(root, :format, format_mark + 1)
  expect written(records) fails Problem.other_format
}

test "the last record number isn't passed" {
  var records = new_records()
  records.set(root, :record_count, u32.max_value())
  expect records.add(:guest) fails Problem.no_numbers_left
}
