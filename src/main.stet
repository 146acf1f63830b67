// placements FOLDER COMMAND
//
// Reads the command line, runs the command on the camp in FOLDER, and prints what came of it.
import cli
import io
import system
import ./camp { Camp, Refusal }
import ./names { Name }
import ./pages { Damaged }
import ./records
import ./report
import ./shortage
import ./store

// Places a camp's guests in spare beds, and houses as many as the acceptable pairings allow.
data Options {
  folder: cli.File,  // where the camp's files are kept
  command: Command,
}

Options is cli.Cli { folder as "FOLDER", command as "COMMAND" }

type Command =
  | init  // start an empty camp
  | add_guest(guest: Name, beds: List<Name>)  // add a guest, and the beds that are acceptable
  | add_bed(bed: Name, guests: List<Name>)  // add a bed, and the guests that are acceptable
  | allow(guest: Name, beds: SomeNames)  // make these beds acceptable for a guest
  | forbid(guest: Name, beds: SomeNames)  // make these beds unacceptable for a guest
  | remove_guest(guest: Name)  // remove a guest
  | remove_bed(bed: Name)  // remove a bed
  | confirm(guest: Name, bed: Name)  // fix a guest in a bed, so that no chain moves them
  | release(guest: Name)  // let chains move a confirmed guest again
  | guests  // list the guests
  | beds  // list the beds
  | waiting  // list the groups of guests who compete for too few beds

type SomeNames = List<Name> where it.size > 0

data OutputLost { cause: io.Error }

fn run(folder: Path, command: Command) {
  match command {
    :init => store.create(folder, records.first_page())
    :guests => show(folder, report.guest_table)
    :beds => show(folder, report.bed_table)
    :waiting =>
      show(folder, (edit camp) => report.shortage_text(edit camp, shortage.groups(camp.search())))
    else => edit_camp(folder, command)
  }
}

fn show<E>(folder: Path, describe: fn(edit Camp) -> Text fails E) {
  print(store.view(folder, (take opened) => {
    var camp = Camp.open(opened)
    describe(edit camp)
  }))
}

fn edit_camp(folder: Path, command: Command) {
  var shortage_text = ""
  store.change(folder, print_report, (take opened) => {
    var camp = Camp.open(opened)
    apply(edit camp, command)
    chains = camp.search()
    moves = camp.carry_out(chains)
    shortage_text = report.shortage_text(edit camp, shortage.groups(chains))
    store.Entry { changes: camp.changes(), report: report.moves_text(moves) }
  })

  // This can be long, so it's printed once the lock is released.
  print(shortage_text)
}

fn apply(edit camp: Camp, command: Command) {
  match command {
    :add_guest(guest, beds) => camp.add_guest(guest, beds.map(bed => camp.find_bed(bed)))
    :add_bed(bed, guests) => camp.add_bed(bed, guests.map(guest => camp.find_guest(guest)))
    :allow(guest, beds) => camp.allow(camp.find_guest(guest), beds.map(bed => camp.find_bed(bed)))
    :forbid(guest, beds) => camp.forbid(camp.find_guest(guest), beds.map(bed => camp.find_bed(bed)))
    :remove_guest(guest) => camp.remove_guest(camp.find_guest(guest))
    :remove_bed(bed) => camp.remove_bed(camp.find_bed(bed))
    :confirm(guest, bed) => camp.confirm(camp.find_guest(guest), camp.find_bed(bed))
    :release(guest) => camp.release(camp.find_guest(guest))
    :init | :guests | :beds | :waiting => panic("only edits are applied")
  }
}

fn print_report(origin: store.Origin, text: Str) {
  match origin {
    :this_run => print(text)
    :interrupted_run => print("Finished an earlier edit that was interrupted.\n{text}\n")
  }
}

fn print(text: Str) {
  io.write_stdout(text) catch cause { fail OutputLost { cause } }
}

table Exit | code: u8 {
  refused  | 1
  misused  | 2
  failed   | 3
  damaged  | 4
}

fn complain(exit: Exit, message: Str) -> u8 {
  io.report(exit.code, "placements: {system.unquoted_line(message)}")
}

fn main() -> u8 {
  options = cli.read<Options>("placements") catch e { return cli.report(e) }
  folder = options.folder.text()
  run(options.folder.path(), options.command) catch failure {
    return match failure {
      Refusal(refusal) => complain(:refused, report.refusal_text(refusal))
      store.FolderProblem(:already_has_camp) => complain(:refused, "{folder} already has a camp")
      store.FolderProblem(:has_no_camp) =>
        complain(:misused, "{folder} has no camp: run init first")
      records.Problem(:other_format) =>
        complain(:misused, "{folder} is in another version's format")
      records.Problem(:no_numbers_left) => complain(:refused, "the file can't hold more records")
      io.Error(cause) => complain(:failed, "{cause}")
      store.Unfinished(unfinished) =>
        complain(:failed, "{unfinished.cause}: if the edit was logged, the next one will finish it")
      OutputLost(lost) => complain(:failed, "the output was lost: {lost.cause}")
      Damaged(damage) => complain(:damaged, "{folder} is damaged: {damage.what}")
    }
  }

  0
}
