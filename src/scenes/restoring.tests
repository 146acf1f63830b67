// A camp is replaced by a backup or a copy, beside a leftover log or while a command runs.
import file_details
import io
import random
import sim
import server/scenarios { CommandResult, main_host, remove_file, run_command, write_file }
import /src/main {
  interrupt, output, random_row_edit, saved_log, saved_pages, two_housed, with_camp, with_long_row,
}

const foreign_log = CommandResult {
  exit_code: 4,
  stderr: "placements: camp is damaged: the log belongs to another copy of the pages\n",
}

data Files { log: List<u8>? = none, pages: List<u8>? = none }

// The folder may be a link.
fn files_in(folder: Path) -> Files {
  main_host().run_function(() => Files {
    log: contents_of("{folder}/log"),
    pages: contents_of("{folder}/pages"),
  })
}

fn contents_of(path: Path) -> List<u8>? {
  io.read(path) catch io.Error { reason: :missing, .. } { return none }
}

fn Files.write_to(self, folder: Str) {
  if @log is some(contents) { write_file("{folder}/log", contents) }
  if @pages is some(contents) { write_file("{folder}/pages", contents) }
}

// Makes an edit, and returns the files that it leaves, or else those of a kill just after its log.
fn files_after(command: Str, leaves_log: Bool) -> Files {
  before = saved_pages()
  if not leaves_log {
    _ = output(command)
    return files_in("camp")
  }

  _ = interrupt(command)
  log = saved_log()
  remove_file("camp/log")
  Files { log, pages: before }
}

// There are few guests and beds to choose from, so that one edit often undoes another.
fn random_small_edit(edit rng: random.Rng, guests: [Text]) -> Text {
  guest = guests[rng.below(guests.size)]
  match rng.below(8) {
    0..=2 => "confirm {guest} {guest.replace("g", "b")}"
    3..=5 => "release {guest}"
    6 => "forbid {guest} b24"
    else => "allow {guest} b24"
  }
}

// The ways for another camp to take the place of this one. None of them takes the lock.
type Restore = move_folder | point_link | move_files | copy_files

fn Restore.keeps_folder(self) -> Bool { self is :move_files | :copy_files }

// Makes `camp` and `backup` afresh.
fn Restore.set_up(self, own: Files, backup: Files) {
  main_host().run_function(() => {
    for folder in ["camp", "old", "backup"] { io.remove_tree("./{folder}") }
    if self is :point_link { file_details.make_symlink("old", "camp") }
  })

  own.write_to(if self is :point_link { "old" } else { "camp" })
  backup.write_to("backup")
}

fn Restore.run(self) {
  main_host().run_function(() => {
    match self {
      :move_folder => {
        io.rename("camp", "old")
        io.rename("backup", "camp")
      }
      :point_link => {
        io.remove("camp")
        file_details.make_symlink("backup", "camp")
      }
      :move_files => for name in io.list_names("backup") {
        io.rename("backup/{name}", "camp/{name}")
      }
      :copy_files => for name in io.list_names("backup") {
        contents = io.read("backup/{name}")
        file = io.open_to_write("camp/{name}")
        file.resize(0)
        file.write_at(0, contents)
      }
    }
  })
}

// What a command does if it's left alone with these files.
fn undisturbed(command: Str, files: Files) -> (CommandResult, Files) {
  Restore.move_folder.set_up(files, Files {})
  (run_command(command), files_in("camp"))
}

fn file_operations(command: Str, files: Files, restore: Restore) -> Int {
  var count = 0
  loop {
    restore.set_up(files, Files {})
    (_, some(_)) = sim.pause_at_file_operation(count + 1, 1m, () => run_command(command), _ => true)
      else return count
    count += 1
  }
}

test "a log that was left behind isn't written over a restored backup" with scenarios {
  with_long_row(() => {
    backup = saved_pages()
    _ = output("remove-bed b0")
    _ = interrupt("remove-guest g0")
    write_file("camp/pages", backup)

    outcome = run_command("camp add-bed sofa")
    is_untouched = saved_pages() == backup
    expect is_untouched and outcome == foreign_log
  })
}

test "a log is finished on its own pages, and refused by any other copy" (seed: Int)
    with scenarios {
  set_time_limit(120s)
  with_long_row(() => {
    var rng = random.new(seed), copies = List<List<u8>>()
    for _ in 0..3 {
      copies.push(saved_pages())
      _ = run_command("camp {random_row_edit(edit rng)}")
    }

    before = saved_pages()
    _ = interrupt(random_row_edit(edit rng))
    log = saved_log() else return  // That edit was refused, or changed nothing.
    after = saved_pages()
    for restored in copies + [before, after] {
      write_file("camp/pages", restored)
      write_file("camp/log", log)
      exit_codes = ["check", "batch"].map(command => run_command("camp {command}").exit_code)
      if restored == before or restored == after {
        expect exit_codes == [0, 0] and saved_pages() == after
      } else {
        expect exit_codes == [4, 4]
        expect saved_pages() == restored and saved_log() == log
      }
    }
  })
}

test "a log that was left behind isn't written over newer work in a page that it added"
    with scenarios {
  batch = List.filled_by(40, n => "add-bed b{n + 1}\nadd-guest g{n + 1} b{n + 1}\n").join("")
  with_camp([], () => {
    _ = interrupt("batch", "{batch}add-bed spare g40")
    files_in("camp").write_to("copy")
    expect run_command("copy confirm g40 b40").exit_code == 0
    files_in("copy").write_to("camp")

    before = files_in("camp")
    for command in ["guests", "check", "add-guest X b40"] {
      expect run_command("camp {command}") == foreign_log
    }

    expect files_in("camp") == before
  })
}

test "a release that was left behind doesn't undo a newer confirmation" with scenarios {
  with_camp(two_housed + ["confirm Ada attic"], () => {
    _ = interrupt("release Ada")
    files_in("camp").write_to("copy")
    expect run_command("copy confirm Ada attic").exit_code == 0
    files_in("copy").write_to("camp")
    expect run_command("camp add-guest Cleo attic") == foreign_log
  })
}

test "a log is refused if any work was done since in a copy, and otherwise is finished" (seed: Int)
    with scenarios {
  set_time_limit(120s)
  with_long_row(() => {
    var rng = random.new(seed), guests: List<Text> = ["g{rng.below(24)}"]
    for round in 0..4 {
      var batch = random_small_edit(edit rng, guests)
      if rng.below(3) == 0 {  // This guest and their bed are in a new page.
        guests = ["g{100 + round}"]
        batch = "add-bed {round}{"y".repeat(3100)}\nadd-bed b{100 + round}\n"
          + "add-guest {guests[0]} b{100 + round}"
      }

      before = saved_pages()
      _ = interrupt("batch", batch)
      log = saved_log() else continue  // That edit changed nothing.
      after = saved_pages()
      if rng.below(2) == 0 { write_file("camp/pages", before) }  // It was killed sooner.

      files_in("camp").write_to("copy")
      var listing = output("guests"), has_newer_work = false
      expect run_command("copy batch").exit_code == 0
      for _ in 0..rng.below(4) {
        expect run_command("copy {random_small_edit(edit rng, guests)}").exit_code == 0
        if replace(edit listing, run_command("copy guests").stdout) != listing {
          has_newer_work = true
        }
      }

      files_in("copy").write_to("camp")
      if has_newer_work {
        restored = saved_pages()
        for command in ["guests", "batch"] { expect run_command("camp {command}") == foreign_log }
        expect saved_pages() == restored and saved_log() == log
        remove_file("camp/log")
      } else {
        expect output("batch").starts_with("Finished") and saved_pages() == after
      }

      expect output("guests") == listing
    }
  })
}

test "whenever a camp is replaced during an edit, the one that took its place stays as it is"
    with scenarios {
  set_time_limit(120s)
  (restore, has_own_log, backup_has_log) = (each(Restore.all), each(false, true), each(false, true))
  with_long_row(() => {
    command = "camp add-guest {"Cleo".repeat(700)} b0"
    backup = files_after("remove-guest g20", backup_has_log)
    _ = output("add-bed sofa")
    own = files_after("confirm g22 b23", has_own_log)
    (_, edited_backup) = undisturbed(command, backup)
    (_, edited) = undisturbed(command, own)

    // This goes backward, so that it knows what the next file operation does.
    var next = copy edited
    for operation in reverse 1..=file_operations(command, own, restore) {
      restore.set_up(own, backup)
      (outcome, some(replaced)) = sim.pause_at_file_operation(
        operation,
        1m,
        () => run_command(command),
        _ => {
          files = files_in("camp")
          restore.run()
          files
        },
      ) else panic("it has that many operations")

      // No look at a file can tell what will happen to it just before it's written or removed.
      is_about_to_write = restore is :copy_files and next.pages != replaced.pages
      is_about_to_remove = restore.keeps_folder() and replaced.log is not none and next.log is none
      next = replaced
      now = files_in("camp")
      if is_about_to_write or (outcome.exit_code == 0 and now == edited_backup) { continue }

      is_untouched = now.pages == backup.pages
        and (now.log == backup.log or is_about_to_remove or not backup_has_log)
      expect is_untouched

      // The old camp's log only stays where it may be all that's left of a half-written edit.
      if now.log is not none and not backup_has_log {
        expect restore.keeps_folder() and replaced.log is not none
        expect has_own_log or replaced.pages != own.pages
        expect run_command("camp batch") == foreign_log
      }

      if outcome == foreign_log {
        expect has_own_log and restore.keeps_folder()
      } else if outcome.exit_code != 0 {
        expect outcome.exit_code is 3 | 4 and outcome.stderr.contains(" replaced ")
      } else if not restore.keeps_folder() {
        expect files_in("old") == edited
      } else if restore is :copy_files {
        expect replaced.pages == edited.pages
      }
    }
  })
}

test "whenever a camp is replaced during a listing, it shows one camp or fails" with scenarios {
  set_time_limit(120s)
  (restore, has_own_log) = (each(Restore.all), each(false, true))
  with_long_row(() => {
    backup = files_after("confirm g22 b23", false)
    own = files_after("add-guest Cleo b0", has_own_log)
    answers = [own, backup].map(files => undisturbed("camp guests", files).0)
    for operation in 1..=file_operations("camp guests", own, restore) {
      restore.set_up(own, backup)
      (outcome, _) = sim.pause_at_file_operation(
        operation,
        1m,
        () => run_command("camp guests"),
        _ => restore.run(),
      )
      expect answers.has(outcome)
        or (has_own_log and restore.keeps_folder() and outcome == foreign_log)
        or (outcome.exit_code == 3
          and outcome.stdout == ""
          and outcome.stderr.contains(" replaced "))
    }
  })
}
