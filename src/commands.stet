// The commands, as they're typed on the command line or in a batch, and what each edit does.
import cli
import shlex
import unicode
import ./camp {
  Camp, Limit, Refusal, has_moved, keeps_confirmed, keeps_housed, moves_only, releases_only,
}
import ./names { Name }
import ./report

pub type Command =
  | init  // start an empty camp
  | add_guest(guest: Name, beds: List<Name>)  // add a guest, and the beds that are acceptable
  | add_bed(bed: Name, guests: List<Name>)  // add a bed, and the guests that are acceptable
  | allow(guest: Name, beds: SomeNames)  // make these beds acceptable for a guest
  | forbid(guest: Name, beds: SomeNames)  // make these beds unacceptable for a guest
  | remove_guest(guest: Name)  // remove a guest
  | remove_bed(bed: Name)  // remove a bed
  | confirm(guest: Name, bed: Name)  // fix a guest in a bed, so that no chain moves them
  | release(guest: Name)  // let chains move a confirmed guest again
  | move(guest: Name, bed: Name)  // move a guest to a bed, or trade with whoever has it
  | add_host(host: Name, beds: List<Name>)  // add a host, with these beds and no limit
  | host_beds(host: Name, beds: SomeNames)  // give a host more beds
  | remove_host(host: Name)  // remove a host, and all of their beds
  | welcome(host: Name, guests: SomeNames)  // allow guests all of a host's beds, now and later
  | unwelcome(host: Name, guests: SomeNames)  // end their welcomes, and forbid them those beds
  | limit(host: Name, n: GivenLimit)  // set the most guests that a host takes, or none
  | batch  // make the edits on standard input, one to a line, all or nothing
  | guests  // list the guests
  | beds  // list the beds
  | hosts  // list the hosts
  | waiting  // list the groups of guests who compete for too few beds
  | check  // read every page, and check the records and the placements

pub Command is cli.Cli

type SomeNames = List<Name> where it.size > 0

pub data GivenLimit { most: Limit? }

pub GivenLimit is Shown {
  fn text(self) -> Text { report.limit_text(@most) }
}

pub GivenLimit is FromText {
  misfit = "has to be none, or a whole number from 0 to 1000000"

  fn read(text: Str) -> GivenLimit? {
    if text == "none" { return GivenLimit { most: none } }
    GivenLimit { most: try Limit.of(try text.parse_digits(10)) }
  }
}

pub data Line { number: Int, command: Command }

// A line of a batch that can't be read, and one whose edit can't be made.
pub data InvalidLine { number: Int, reason: Text }
pub data RefusedLine { number: Int, refusal: Refusal }

// A batch has `begin` and no `end`.
pub data CutShort {}

pub fn apply(edit camp: Camp, command: Command) {
  // Only a release ends a confirmed placement.
  claim if succeeds and command is not :release(_) { keeps_confirmed(old camp, camp) }

  // It ends that of the guest whom its name leads to, and no other.
  claim if succeeds and command is :release(name) {
    any Camp.find_guest(_, asked) returned guest {
      asked == name and releases_only(old camp, camp, guest)
    }
  }

  // A move unhouses nobody, and changes just the placements that its names lead to.
  claim if succeeds and command is :move(_, _) { keeps_housed(old camp, camp) }
  claim if succeeds and command is :move(guest_name, bed_name) {
    any Camp.find_guest(_, asked_guest) returned guest {
      any Camp.find_bed(_, asked_bed) returned bed {
        asked_guest == guest_name
          and asked_bed == bed_name
          and has_moved(old camp, camp, guest, bed)
          and moves_only(old camp, camp, guest, bed)
      }
    }
  }

  match command {
    :add_guest(guest, beds) => camp.add_guest(guest, beds.map(bed => camp.find_bed(bed)))
    :add_bed(bed, guests) => camp.add_bed(bed, guests.map(guest => camp.find_guest(guest)))
    :allow(guest, beds) => camp.allow(camp.find_guest(guest), beds.map(bed => camp.find_bed(bed)))
    :forbid(guest, beds) => camp.forbid(camp.find_guest(guest), beds.map(bed => camp.find_bed(bed)))
    :remove_guest(guest) => camp.remove_guest(camp.find_guest(guest))
    :remove_bed(bed) => camp.remove_bed(camp.find_bed(bed))
    :confirm(guest, bed) => camp.confirm(camp.find_guest(guest), camp.find_bed(bed))
    :release(guest) => camp.release(camp.find_guest(guest))
    :move(guest, bed) => camp.move(camp.find_guest(guest), camp.find_bed(bed))
    :add_host(host, beds) => camp.add_host(host, beds.map(bed => camp.find_bed(bed)))
    :host_beds(host, beds) =>
      camp.host_beds(camp.find_host(host), beds.map(bed => camp.find_bed(bed)))
    :remove_host(host) => camp.remove_host(camp.find_host(host))
    :welcome(host, guests) =>
      camp.welcome(camp.find_host(host), guests.map(guest => camp.find_guest(guest)))
    :unwelcome(host, guests) =>
      camp.unwelcome(camp.find_host(host), guests.map(guest => camp.find_guest(guest)))
    :limit(host, given) => camp.set_limit(camp.find_host(host), given.most)
    :init | :batch | :guests | :beds | :hosts | :waiting | :check => fail Refusal.not_an_edit
  }
}

// A batch whose first line is `begin` has to close with `end`, which shows that all of it came.
pub fn parse_batch(input: [u8]) -> List<Line> {
  content = with_lf_ends(input.strip_prefix("\u{feff}") else input)
  raw_lines = content.lines()
  roles = raw_lines.map(role_of)

  // This comes before any other complaint, since a cut can leave an open quote or half of a letter.
  opening = roles.find_where(role => role is not :skipped)
  has_begin = opening is some(at) and roles[at] is :begin
  if has_begin and not roles.has(:end) { fail CutShort {} }

  var lines = List<Line>(), has_ended = false
  for index, bytes in raw_lines {
    number = index + 1
    text = bytes.utf8() else fail InvalidLine { number, reason: "it isn't UTF-8" }
    match roles[index] {
      :skipped => {}
      _ if has_ended => fail InvalidLine {
        number,
        reason: "only blank lines and comments may follow end",
      }
      :begin if index == opening => {}
      :begin => fail InvalidLine { number, reason: "begin has to come first" }
      :end if has_begin => has_ended = true
      :end => fail InvalidLine { number, reason: "this end has no begin" }
      :command => lines.push(parse_line(number, text))
    }
  }

  lines
}

// LF, CR LF and a bare CR each end one line.
fn with_lf_ends(input: [u8]) -> List<u8> { input.replace("\r\n", "\n").replace("\r", "\n") }

type Role = skipped | begin | end | command

fn role_of(line: [u8]) -> Role {
  // A comment that isn't UTF-8 is refused later, but it's still not the batch's first line.
  text = line.utf8_lossy()
  if text.is_blank() or text.trim_start().starts_with("#") { return :skipped }
  match unicode.trim(text) {
    "begin" => :begin
    "end" => :end
    else => :command
  }
}

// Words are quoted as in a shell.
fn parse_line(number: Int, text: Str) -> Line {
  words = shlex.split(text) else fail InvalidLine { number, reason: "a quote isn't closed" }
  command = cli.parse<Command>("batch", words.map(word => word[..])) catch e {
    fail InvalidLine { number, reason: "{e}" }
  }

  Line { number, command }
}

pub fn apply_batch(edit camp: Camp, lines: [Line]) {
  for line in lines {
    apply(edit camp, line.command) catch Refusal(refusal) {
      fail RefusedLine { number: line.number, refusal }
    }
  }
}
