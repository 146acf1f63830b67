// placements FOLDER COMMAND
//
// Reads the command line, runs the command on the camp in FOLDER, and prints what came of it.
import cli
import io
import system
import ./camp { Camp, Refusal }
import ./commands { Command }
import ./pages { Damaged, Replaced }
import ./records
import ./report
import ./shortage
import ./store

// Once a camp has been made, its files are only changed to save an edit or to finish one.
claim never uses files except [
  files.read,
  io.Folder.open_to_edit,
  io.Folder.lock,
  io.Folder.sync,
  store.create,
  store.save_edit,
  store.finish_edit,
]

// The files are only opened by the three functions that take the lock. `read_page` reads a file
// that one of them has opened.
claim never uses files except [store.create, store.view, store.change, pages.read_page]

// Every edit is followed by a search. What's saved is the camp just as `carry_out` left it, with
// the report of its moves.
claim before store.save_edit(_, entry, _) {
  any Camp.carry_out(settled, _) returned moves {
    identical(entry.changes, settled.changes()) and entry.report == report.moves_text(moves)
  }
}

// What's finished is a log that was found.
claim before store.finish_edit(_, entry, _) {
  any store.read_log(_) returned some(logged) { identical(entry, logged) }
}

// No input is read once the lock has been asked for, so a slow writer holds nobody up.
claim before io.read_stdin(_) { has_not_locked() }
claim never uses Stdin except [io.read_stdin]

// Nor does a slow reader, unless it's of an edit's moves. All else is printed once the function
// that held the lock has returned.
claim before print_unlocked(_) { store.view returned _ or store.change returned _ }
claim before io.lock(_, _, _) { has_not_locked() }
claim before io.Folder.lock(_, _, _) { has_not_locked() }

claim before print_report(_, text) {
  (any store.read_log(_) returned some(logged) { text == logged.report })
    or any report.moves_text(_) returned moves { text == moves }
}

claim never uses Stdout except [print_unlocked, print_report, cli.read, cli.report]

spec fn has_not_locked() -> Bool { not io.lock called and not io.Folder.lock called }

// Places a camp's guests in spare beds, and houses as many as the acceptable pairings allow.
data Options {
  folder: cli.File,  // where the camp's files are kept
  command: Command,
}

Options is cli.Cli { folder as "FOLDER", command as "COMMAND" }

data OutputLost { cause: io.Error }

fn run(folder: Path, command: Command) {
  match command {
    :init => store.create(folder, records.first_page())
    :guests => show(folder, report.guest_table)
    :beds => show(folder, report.bed_table)
    :hosts => show(folder, report.host_table)
    :waiting =>
      show(folder, (edit camp) => report.shortage_text(edit camp, shortage.groups(camp.search())))
    :check => show(folder, (edit camp) => report.census_text(camp.audit()))
    :batch => {
      lines = commands.parse_batch(io.read_stdin())
      edit_camp(folder, (edit camp) => commands.apply_batch(edit camp, lines))
    }
    else => edit_camp(folder, (edit camp) => commands.apply(edit camp, command))
  }
}

fn show<E>(folder: Path, describe: fn(edit Camp) -> Text fails E) {
  print_unlocked(store.view(folder, (take opened) => {
    var camp = Camp.open(opened)
    describe(edit camp)
  }))
}

// Makes an edit and the chains that follow from it as one change.
fn edit_camp<E>(folder: Path, make_edit: fn(edit Camp) fails E) {
  var shortage_text = ""
  store.change(folder, print_report, (take opened) => {
    var camp = Camp.open(opened)
    make_edit(edit camp)
    chains = camp.search()
    moves = camp.carry_out(chains)
    entry = store.Entry { changes: camp.changes(), report: report.moves_text(moves) }
    shortage_text = report.shortage_text(edit camp, shortage.groups(chains))
    entry
  })

  print_unlocked(shortage_text)
}

// For listings and groups, which may be left open in a pager.
fn print_unlocked(text: Str) { print(text) }

fn print_report(made_by: store.MadeBy, text: Str) {
  match made_by {
    :this_run => print(text)
    :interrupted_run => print("Finished an earlier edit that was interrupted.\n{text}\n")
  }
}

fn print(text: Str) {
  io.write_stdout(text) catch cause { fail OutputLost { cause } }
}

table Exit | code: u8 {
  refused  | 1
  misused  | 2
  failed   | 3
  damaged  | 4
}

fn complain(exit: Exit, message: Str) -> u8 {
  io.report(exit.code, "placements: {system.unquoted_line(message)}")
}

fn main() -> u8 {
  options = cli.read<Options>("placements") catch e { return cli.report(e) }
  folder = options.folder.text()
  run(options.folder.path(), options.command) catch failure {
    return match failure {
      Refusal(refusal) => complain(:refused, report.refusal_text(refusal))
      commands.RefusedLine(line) =>
        complain(:refused, "line {line.number}: {report.refusal_text(line.refusal)}")
      commands.InvalidLine(line) => complain(:misused, "line {line.number}: {line.reason}")
      commands.CutShort(_) => complain(:misused, "the batch was cut short: it has begin and no end")
      store.FolderProblem(:already_has_camp) => complain(:refused, "{folder} already has a camp")
      store.FolderProblem(:has_no_camp) =>
        complain(:misused, "{folder} has no camp: run init first")
      records.Problem(:other_format) =>
        complain(:misused, "{folder} is in another version's format")
      records.Problem(:no_numbers_left) => complain(:refused, "the file can't hold more records")
      io.Error(cause) if cause.reason is :not_folder => complain(:misused, "{cause}")
      io.Error(cause) => complain(:failed, "{cause}")
      store.Unfinished(unfinished) =>
        complain(:failed, "{unfinished.cause}: if the edit was logged, the next one will finish it")
      OutputLost(lost) => complain(:failed, "the output was lost: {lost.cause}")
      Replaced(_) =>
        complain(:failed, "{folder} was replaced while this command ran, so it made no edit")
      Damaged(damage) => complain(:damaged, "{folder} is damaged: {damage.what}")
    }
  }

  0
}
