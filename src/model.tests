// A slow, plain model of a camp, which uses none of the program's code. It works out where each
// guest should sleep, and compares that with the moves that the program prints, so a move that's
// wrong or isn't reported fails a test.
import random

pub type Edit =
  | add_guest(Text, List<Text>)
  | add_bed(Text, List<Text>)
  | allow(Text, List<Text>)
  | forbid(Text, List<Text>)
  | remove_guest(Text)
  | remove_bed(Text)
  | confirm(Text, Text)
  | release(Text)
  | move(Text, Text)
  | add_host(Text, List<Text>)
  | host_beds(Text, List<Text>)
  | remove_host(Text)
  | welcome(Text, List<Text>)
  | unwelcome(Text, List<Text>)
  | limit(Text, Int?)

pub fn Edit.line(self) -> Text {
  match self {
    :add_guest(guest, beds) => "add-guest {guest} {beds.join(" ")}"
    :add_bed(bed, guests) => "add-bed {bed} {guests.join(" ")}"
    :allow(guest, beds) => "allow {guest} {beds.join(" ")}"
    :forbid(guest, beds) => "forbid {guest} {beds.join(" ")}"
    :remove_guest(guest) => "remove-guest {guest}"
    :remove_bed(bed) => "remove-bed {bed}"
    :confirm(guest, bed) => "confirm {guest} {bed}"
    :release(guest) => "release {guest}"
    :move(guest, bed) => "move {guest} {bed}"
    :add_host(host, beds) => "add-host {host} {beds.join(" ")}"
    :host_beds(host, beds) => "host-beds {host} {beds.join(" ")}"
    :remove_host(host) => "remove-host {host}"
    :welcome(host, guests) => "welcome {host} {guests.join(" ")}"
    :unwelcome(host, guests) => "unwelcome {host} {guests.join(" ")}"
    :limit(host, limit) => "limit {host} {limit_word(limit)}"
  }
}

fn limit_word(limit: Int?) -> Text {
  if limit is some(most) { "{most}" } else { "none" }
}

pub data Host { beds: List<Text> = [], welcome: List<Text> = [], limit: Int? = none }

pub data Model {
  guests: Set<Text> = Set(),
  beds: Set<Text> = Set(),
  pairings: List<(Text, Text)> = [],
  confirmed: Map<Text, Text> = Map(),
  hosts: Map<Text, Host> = Map(),
  // Where the rules put the guests, and where the program has said that they are.
  waiting: List<Text> = [],
  expected: Map<Text, Text> = Map(),
  placed: Map<Text, Text> = Map(),
  // The guests whose own bed an edit has taken since the last report.
  displaced: Set<Text> = Set(),
  // And those whom a `move` has given another.
  asked_to_move: Set<Text> = Set(),
  // The guests and beds that have been removed since then, though their names may be back.
  removed: Set<Text> = Set(),
  // The host that each guest's reported bed had when they were last in it.
  last_hosts: Map<Text, Text> = Map(),
}

// Chooses among seven guests and five beds, so that edits often meet.
pub fn Model.random_edit(self, edit rng: random.Rng) -> Edit {
  guest = "g{rng.below(7)}"
  bed = "b{rng.below(5)}"
  if not @beds.has(bed) {
    return :add_bed(bed, @guests.keys().filter(_ => rng.below(3) == 0))
  }

  if not @guests.has(guest) {
    return :add_guest(guest, @beds.keys().filter(_ => rng.below(2) == 0))
  }

  others = @beds.keys().filter(_ => rng.below(5) == 0)
  match rng.below(10) {
    0 => :remove_guest(guest)
    1 => :remove_bed(bed)
    2 | 3 => :confirm(guest, bed)
    4 => :release(guest)
    5 | 6 => {
      last = if @placed.get(guest) is some(own) and @beds.has(own) { own } else { bed }
      :forbid(guest, others + [last])
    }
    else => :allow(guest, others + [bed])
  }
}

// The same, but nearly half of the edits are about one of two hosts.
pub fn Model.random_edit_with_hosts(self, edit rng: random.Rng) -> Edit {
  if @beds.is_empty() or @guests.is_empty() or rng.below(5) < 3 { return @random_edit(edit rng) }
  host = "h{rng.below(2)}"
  unowned = @beds.keys().filter(bed => @host_of(bed) is none and rng.below(2) == 0)
  if not @hosts.has(host) { return :add_host(host, unowned) }
  guests = List.filled_by(1 + rng.below(3), _ => copy @guests.key_at(rng.below(@guests.size)))
  match rng.below(16) {
    0 => :remove_host(host)
    1..=3 => :welcome(host, guests)
    4 | 5 => :unwelcome(host, guests)
    6 => :limit(host, none)
    7..=12 => :limit(host, [0, 1, 1, 2, 2][rng.below(5)])
    else => :host_beds(host, unowned + [@beds.key_at(rng.below(@beds.size))])
  }
}

// Usually asks for a bed that a housed guest accepts and doesn't have, so that many succeed.
pub fn Model.random_move(self, edit rng: random.Rng) -> Edit? {
  wishes = @pairings.filter(((g, b)) => @expected.get(g) is some(own) and own != b)
  if rng.below(5) > 0 and rng.choice(wishes) is some((guest, bed)) { return :move(guest, bed) }
  :move(try rng.choice(@guests.keys()), try rng.choice(@beds.keys()))
}

// Returns false if the edit has to be refused, and the model is then of no more use.
pub fn Model.apply(edit self, change: Edit) -> Bool {
  @note_hosts()  // The edit may take a guest out of their bed.
  if not @do_as_asked(change) { return false }
  @note_hosts()  // Or it may have given their bed to a host, who has no room for them.

  @empty_unacceptable_beds()
  @empty_beds_over_limits()
  @waiting = @waiting.filter(guest => @guests.has(guest) and not @expected.has(guest))
  @confirmed_can_stay()
}

// Makes just the change that the edit names, and leaves what follows from it to `apply`.
fn Model.do_as_asked(edit self, change: Edit) -> Bool {
  match change {
    :add_guest(guest, beds) => @add_guest(guest, beds)
    :add_bed(bed, guests) => @add_bed(bed, guests)
    :allow(guest, beds) => @allow(guest, beds)
    :forbid(guest, beds) => @pairings.retain(((g, b)) => g != guest or not beds.has(b))
    :remove_guest(guest) => @remove_guest(guest)
    :remove_bed(bed) => @remove_bed(bed)
    :confirm(guest, bed) => return @confirm(guest, bed)
    :release(guest) => @confirmed.retain((g, _) => g != guest)
    :move(guest, bed) => return @move(guest, bed)
    :add_host(host, beds) => return @add_host(host, beds)
    :host_beds(host, beds) => return @host_beds(host, beds)
    :remove_host(host) => return @remove_host(host)
    :welcome(host, guests) => @welcome(host, guests)
    :unwelcome(host, guests) => return @unwelcome(host, guests)
    :limit(host, limit) => @hosts[host].limit = limit
  }

  true
}

fn Model.add_guest(edit self, guest: Text, beds: [Text]) {
  @guests.add(guest)
  @waiting.push(guest)
  for bed in beds { @pairings.push((guest, bed)) }
}

fn Model.add_bed(edit self, bed: Text, guests: [Text]) {
  @beds.add(bed)
  for guest in guests { @pairings.push((guest, bed)) }
}

fn Model.allow(edit self, guest: Text, beds: [Text]) {
  for bed in beds { _ = @pairings.push_unique((guest, bed)) }
}

fn Model.remove_guest(edit self, guest: Text) {
  @guests.retain(g => g != guest)
  @removed.add(guest)
  for host in @hosts.keys() { @hosts[host].welcome.retain(g => g != guest) }
  @pairings.retain(((g, _)) => g != guest)
}

fn Model.remove_bed(edit self, bed: Text) {
  @beds.retain(b => b != bed)
  @removed.add(bed)
  @pairings.retain(((_, b)) => b != bed)
  if @host_of(bed) is some(host) { @hosts[host].beds.retain(b => b != bed) }
}

fn Model.confirm(edit self, guest: Text, bed: Text) -> Bool {
  if @confirmed.any((g, b) => (g == guest) != (b == bed)) { return false }
  @confirmed[guest] = bed
  if @sleeper_in(bed) is some(other) and other != guest { @send_to_front(other) }
  @expected[guest] = bed
  @displaced.extend(@placed.filter((g, b) => g == guest or b == bed).keys())
  true
}

// This is refused at a full host, where any other edit would turn someone out.
fn Model.move(edit self, guest: Text, bed: Text) -> Bool {
  from = copy (@expected.get(guest) else return false)
  if from == bed { return true }
  var arrivals: List<(Text, Text)> = [(guest, bed)]
  if @sleeper_in(bed) is some(other) { arrivals.push((other, from)) }
  for (mover, to) in arrivals {
    if @confirmed.has(mover) or not @pairings.has((mover, to)) { return false }
    @expected[mover] = to
    @asked_to_move.add(mover)
  }

  @keeps_limits(@expected.values())
}

fn Model.add_host(edit self, host: Text, beds: [Text]) -> Bool {
  @hosts[host] = Host {}
  @host_beds(host, beds)
}

fn Model.host_beds(edit self, host: Text, beds: [Text]) -> Bool {
  for bed in beds {
    if @host_of(bed) == host { continue }
    if @host_of(bed) is not none { return false }
    @hosts[host].beds.push(bed)
    for guest in @hosts[host].welcome { _ = @pairings.push_unique((guest, bed)) }
  }

  true
}

// Each bed is an edit of its own, so that their guests go to the front of the waiting list in turn.
fn Model.remove_host(edit self, host: Text) -> Bool {
  for bed in copy @hosts[host].beds {
    if not @apply(:remove_bed(bed)) { return false }
  }

  _ = @hosts.swap_remove(host)
  true
}

fn Model.welcome(edit self, host: Text, guests: [Text]) {
  for guest in guests {
    if @hosts[host].welcome.has(guest) { continue }
    @hosts[host].welcome.push(guest)
    @allow(guest, @hosts[host].beds)
  }
}

// Each guest is an edit of their own, so that they go to the front of the waiting list in turn.
fn Model.unwelcome(edit self, host: Text, guests: [Text]) -> Bool {
  for guest in guests {
    @hosts[host].welcome.retain(g => g != guest)
    if not @apply(:forbid(guest, @hosts[host].beds)) { return false }
  }

  true
}

fn Model.empty_unacceptable_beds(edit self) {
  for guest, _ in @expected.filter((g, b) => not @pairings.has((g, b))) { @send_to_front(guest) }
  @displaced.extend(@placed.filter((g, b) => not @pairings.has((g, b))).keys())
}

// A host who's over their limit loses unconfirmed guests, from the last bed back.
fn Model.empty_beds_over_limits(edit self) {
  for _, host in copy @hosts {
    for bed in reverse host.beds {
      if not host.takes(@expected.values())
          and @sleeper_in(bed) is some(guest)
          and not @confirmed.has(guest) {
        @send_to_front(guest)
        @displaced.add(guest)
      }
    }
  }
}

fn Model.confirmed_can_stay(self) -> Bool {
  @confirmed.all((g, b) => @pairings.has((g, b))) and @keeps_limits(@confirmed.values())
}

// Notes the host of each guest who's still in the bed that they were last reported in.
fn Model.note_hosts(edit self) {
  for guest, bed in @placed {
    if @expected.get(guest) == bed and not @removed.has(bed) { @last_hosts[guest] = @house_of(bed) }
  }
}

fn Model.house_of(self, bed: Str) -> Text { @host_of(bed) else "no host" }

// Whether the host is within their limit when just these beds are taken.
fn Host.takes(self, taken: [Text]) -> Bool {
  limit = @limit else return true
  taken.count(bed => @beds.has(bed)) <= limit
}

fn Model.keeps_limits(self, taken: [Text]) -> Bool { @hosts.all((_, host) => host.takes(taken)) }

fn Model.send_to_front(edit self, guest: Str) {
  _ = @expected.swap_remove(guest)
  @waiting.insert(0, guest)
  if @asked_to_move.has(guest) { @displaced.add(guest) }  // `placed` doesn't have this bed yet.
}

fn Model.sleeper_in(self, bed: Str) -> Text? {
  for guest, own in @expected {
    if own == bed { return guest }
  }

  none
}

fn Model.host_of(self, bed: Str) -> Text? {
  for name, host in @hosts {
    if host.beds.has(bed) { return name }
  }

  none
}

// All the beds of this one's host.
fn Model.beds_beside(self, bed: Str) -> List<Text> {
  @hosts[@host_of(bed) else panic("{bed} should have a host")].beds
}

// In the order they were allowed.
fn Model.beds_for(self, guest: Str) -> List<Text> {
  @pairings.filter(((g, _)) => g == guest).map(((_, bed)) => copy bed)
}

// Every way to move this guest without using the beds in `passed`, with those that use earlier
// pairings first, and then those whose leaver has a later bed. A chain lists who takes which bed,
// from the free bed back.
fn Model.chains_for(self, guest: Text, passed: [Text]) -> List<List<(Text, Text)>> {
  var chains = List<List<(Text, Text)>>()
  for bed in @beds_for(guest) {
    if passed.has(bed) { continue }
    if @sleeper_in(bed) is some(other) {
      for chain in @chains_for(other, passed + [bed]) { chains.push(chain + [(guest, bed)]) }
    } else if @keeps_limits(@expected.values() + [bed]) {
      chains.push([(guest, bed)])
    } else {
      for left in reverse @beds_beside(bed) {
        if not passed.has(left) and @sleeper_in(left) is some(leaver) {
          for chain in @chains_for(leaver, passed + [bed, left]) {
            chains.push(chain + [(guest, bed)])
          }
        }
      }
    }
  }

  chains
}

// Gives each waiting guest in turn the first of their shortest chains. Returns who moved, in order.
fn Model.house_waiting(edit self) -> List<Text> {
  var movers = List<Text>()
  for guest in @waiting {
    chains = @chains_for(guest, @confirmed.values())
    shortest = chains.min_by(chain => chain.size) else continue
    for (mover, bed) in shortest {
      @expected[mover] = bed
      _ = movers.push_unique(mover)
    }
  }

  @waiting.retain(guest => not movers.has(guest))
  movers
}

// What an edit's output says, apart from the placements.
data Report {
  // The guests who were said to move, in order, apart from those who left the camp.
  movers: List<Text> = [],
  // The lines that name the hosts as well as the beds.
  host_changes: List<Text> = [],
  // The lines that aren't moves.
  groups: List<Text> = [],
}

// Follows the moves in an edit's output, and checks every rule on the result.
pub fn Model.follow(edit self, output: Str) {
  before = copy @placed
  report = @follow_moves(output.lines())
  in_chains = @house_waiting()

  @check_placements(before)
  @check_most_housed()
  @check_host_changes(report.host_changes, before)
  @check_order(report.movers, in_chains, before)
  @check_groups(report.groups.map(line => line[..]))

  @displaced.clear()
  @asked_to_move.clear()
  @last_hosts.clear()
  @removed.clear()
}

// Puts each guest in `placed` where the lines say.
fn Model.follow_moves(edit self, lines: [Str]) -> Report {
  var report = Report {}
  for line in lines {
    words = line.trim_suffix(".").words().list()
    match words {
      [guest, "gets", to] => expect @placed.put(guest, to) is none
      [guest, "moves", "from", from, "to", to] =>
        expect @placed.put(guest, to) == from and from != to
      [guest, "moves", "from", from, ..] => {
        expect @placed.get(guest) == from
        report.host_changes.push(line)
      }
      [guest, "loses", from, "and", "has", "no", "bed"] =>
        expect @placed.swap_remove(guest) == from.trim_suffix(",")
      [guest, "leaves", from] => {
        expect @placed.swap_remove(guest) == from and report.movers.is_empty()
        continue
      }
      else => {
        report.groups.push(line)
        continue
      }
    }

    expect not report.movers.has(words[0])
    report.movers.push(words[0])
  }

  report
}

fn Model.check_placements(self, before: Map<Text, Text>) {
  expect @placed == @expected
  expect Set.of(@placed.values()).size == @placed.size
  expect @placed.all((guest, bed) => @pairings.has((guest, bed)))
  expect @confirmed.all((guest, bed) => @placed.get(guest) == bed)
  expect before.all((guest, _) => @placed.has(guest) or @displaced.has(guest))

  // Nobody is moved for nothing.
  if @displaced.is_empty() and @placed.size == before.size {
    expect before.all((guest, bed) => @placed.get(guest) == bed or @asked_to_move.has(guest))
  }
}

fn Model.check_most_housed(self) {
  free_to_move = @guests.keys().filter(guest => not @confirmed.has(guest))
  expect @placed.size == @confirmed.size + @most_housed(free_to_move, @confirmed.values())
}

// A new bed with the old one's name is reported just if its host is another.
fn Model.check_host_changes(self, lines: [Text], before: Map<Text, Text>) {
  var other_houses = List<Text>()
  for guest, was in @last_hosts {
    bed = before[guest]
    if @removed.has(guest) { continue }
    if @placed.get(guest) == bed and @removed.has(bed) and @house_of(bed) != was {
      other_houses.push("{guest} moves from {bed} ({was}) to {bed} ({@house_of(bed)}).")
    }
  }

  expect lines.sorted() == other_houses.sorted()
}

fn Model.check_order(self, reported: [Text], in_chains: [Text], before: Map<Text, Text>) {
  // Made as they're printed, the moves never put two guests in one bed, except in a ring.
  for at, guest in reported {
    if @follows(guest, before) is some(earlier) and not @is_in_ring(guest, before) {
      expect not reported[at..].has(earlier)
    }
  }

  // Apart from the lines that this holds back, the chains come last. They leave out a guest who has
  // ended up where they began.
  chain_lines = in_chains.filter(guest => reported.has(guest))
  direct_lines = reported.filter(guest => not in_chains.has(guest))
  expect reported == @held_back(direct_lines + chain_lines, before)
}

// Whoever had this guest's bed before, unless they've left the camp, which is always printed first.
fn Model.follows(self, guest: Str, before: Map<Text, Text>) -> Text? {
  bed = try @placed.get(guest)
  before.filter((g, b) => b == bed and not @removed.has(g)).keys().first()
}

fn Model.is_in_ring(self, guest: Str, before: Map<Text, Text>) -> Bool {
  var next: Text = guest
  for _ in @guests {
    next = @follows(next, before) else return false
    if next == guest { return true }
  }

  false
}

// A line is held back while its bed's earlier guest has one to come, and goes straight after
// theirs.
fn Model.held_back(self, guests: [Text], before: Map<Text, Text>) -> List<Text> {
  var printed = List<Text>(), held = List<Text>()
  for guest in guests {
    if @follows(guest, before) is some(earlier)
        and guests.has(earlier)
        and not printed.has(earlier)
        and not @is_in_ring(guest, before) {
      held.push(guest)
      continue
    }

    printed.push(guest)
    while held.first_where(other => @follows(other, before) == printed.last()) is some(next) {
      printed.push(next)
    }
  }

  printed
}

// Tries every way to give these guests beds that aren't taken, within the limits.
fn Model.most_housed(self, guests: [Text], taken: [Text]) -> Int {
  first = guests.first() else return 0
  var most = @most_housed(guests[1..], taken)
  for (guest, bed) in @pairings {
    if guest == first and not taken.has(bed) and @keeps_limits(taken + [bed]) {
      most = max(most, 1 + @most_housed(guests[1..], taken + [bed]))
    }
  }

  most
}

fn names_after(label: Str, line: Str) -> List<Text> {
  rest = line.strip_prefix("  {label}: ") else panic("expected {label} in {line}")
  rest.split_text(", ").map(name => copy name)
}

// Each waiting guest is in one group, which has more guests than the beds that are open to them.
fn Model.check_groups(self, lines: [Str]) {
  var explained = List<Text>(), leaders = List<Text>()
  for at, line in lines {
    match line.words().list() {
      [guest, "is", "waiting,", ..] => {
        expect line == "{guest} is waiting, and has no bed to compete for."
        expect @open_beds([copy guest]).is_empty()
        @check_last_lines([copy guest], lines[at + 1..])
        explained.push(guest)
        leaders.push(guest)
      }
      [guest_count, "guests", "compete", "for", bed_count, "bed." | "beds."] => {
        waiting = names_after("Waiting", lines[at + 1])
        housed = names_after("Housed", lines[at + 2])
        group = waiting + housed
        beds = names_after("Beds", lines[at + 3])
        expect guest_count == "{Set.of(group).size}" and bed_count == "{beds.size}"
        expect Set.of(beds) == @open_beds(group) and group.size == beds.size + waiting.size
        expect Set.of(group) == @rivals_of(waiting[0])
        expect waiting == @waiting.filter(guest => group.has(guest))
        expect beds == housed.map(guest => copy @placed[guest])
        @check_last_lines(group, lines[at + 4..])
        leaders.push(waiting[0])
        explained.append(waiting)
      }
      // An indented line has been checked with its group.
      else => expect (at > 0 and line.starts_with(" ")) or lines == ["Nobody is waiting."]
    }
  }

  expect explained.sorted() == @guests.keys().filter(guest => not @placed.has(guest)).sorted()
  expect lines.has("Nobody is waiting.") == explained.is_empty()
  expect leaders == @waiting.filter(guest => leaders.has(guest))
}

// A group ends by naming each host who has a free bed that anyone in it accepts, if there are any.
fn Model.check_last_lines(self, group: [Text], rest: [Str]) {
  var own = copy rest[..rest.find_where(line => not line.starts_with(" ")) else rest.size]
  free = group.flat_map(guest => @beds_for(guest)).filter(bed => @sleeper_in(bed) is none)
  if not free.is_empty() {
    hosts = Set.of(free.filter_map(bed => @host_of(bed))).keys().sorted()
    expect own.pop() == "  Full hosts: {hosts.join(", ")}"
  }

  expect own.size <= 1
  @check_confirmed_beds(group, own.first())
}

// The line after a group names each confirmed bed that anyone in it accepts, if there are any.
fn Model.check_confirmed_beds(self, group: [Text], next_line: Str?) {
  named = if next_line is some(line) and line.starts_with(" ") {
    names_after("Confirmed for others", line)
  } else {
    []
  }

  accepted = group.flat_map(guest => @beds_for(guest))
  expect named.sorted() == @confirmed.values().filter(bed => accepted.has(bed)).sorted()
}

// The beds that these guests compete for. A free one stands for all that are taken at its host.
fn Model.open_beds(self, group: [Text]) -> Set<Text> {
  accepted = group.flat_map(guest => @beds_for(guest))
  nearby = accepted.filter(bed => @sleeper_in(bed) is none).flat_map(bed => @beds_beside(bed))
  taken = (accepted + nearby).filter(bed => @sleeper_in(bed) is not none)
  Set.of(taken).difference(Set.of(@confirmed.values()))
}

// Of the waiting guests and all who are in their way, those who compete with this one for beds,
// directly or through others.
fn Model.rivals_of(self, first: Text) -> Set<Text> {
  var involved = copy @waiting, rivals: List<Text> = [first]
  for _ in @guests {
    involved = @waiting + @open_beds(involved).filter_map(bed => @sleeper_in(bed))
  }

  for _ in @guests {
    wanted = @open_beds(rivals)
    rivals = involved.filter(guest => @open_beds([copy guest]).has_any(wanted))
  }

  Set.of(rivals)
}

// What the `guests` command has to print.
pub fn Model.guest_table(self) -> Text {
  var text = ""
  for guest in @guests.keys().sorted() {
    beds = @beds_for(guest)
    text.add("{guest}\t{@state_of(guest)}\t{@placed.get(guest) else ""}\t{beds.join(", ")}\n")
  }

  text
}

// What the `beds` command has to print.
pub fn Model.bed_table(self) -> Text {
  var text = ""
  for bed in @beds.keys().sorted() {
    placement = if @sleeper_in(bed) is some(guest) {
      "{@state_of(guest)}\t{guest}"
    } else {
      "free\t"
    }

    guests = @pairings.filter(((_, b)) => b == bed).map(((guest, _)) => copy guest)
    text.add("{bed}\t{placement}\t{guests.join(", ")}\n")
  }

  text
}

// What the `hosts` command has to print.
pub fn Model.host_table(self) -> Text {
  var text = ""
  for name in @hosts.keys().sorted() {
    host = @hosts[name]
    housed = @placed.count((_, bed) => host.beds.has(bed))
    limit = limit_word(host.limit)
    text.add("{name}\t{housed}\t{limit}\t{host.beds.join(", ")}\t{host.welcome.join(", ")}\n")
  }

  text
}

fn Model.state_of(self, guest: Str) -> Text {
  if @confirmed.has(guest) {
    "confirmed"
  } else if @placed.has(guest) {
    "placed"
  } else {
    "waiting"
  }
}
