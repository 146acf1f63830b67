// Helpers for the tests that run on a fake disk.
import io
import ./pages { Changes, Pages }
import ./records { Records }

// Returns the records of a new store, in the file "pages".
pub fn new_records() -> Records {
  io.save("pages", pages.seal(0, records.first_page()))
  reopen()
}

// Writes the changes, and reads the records back from the file.
pub fn written(changed: Records) -> Records {
  write(changed.changes())
  reopen()
}

pub fn write(changes: Changes) {
  file = io.open_to_write("pages")
  var found = file.stat()
  pages.write_in_place(file, edit found, changes)
}

pub fn reopen() -> Records { Records.open(Pages.open(io.open("pages"))) }
