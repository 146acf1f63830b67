// The text that the commands print.
import shlex
import unicode
import ./camp { Camp, Census, Limit, Move, Refusal }
import ./names { Name }
import ./plan { Bed }
import ./shortage { Group }

// A line for each guest, with tabs between the name, the state, the bed and the acceptable beds.
pub fn guest_table(edit camp: Camp) -> Text {
  table_of(camp.guests().map(guest => {
    placement = if camp.bed_of(guest) is some(bed) {
      "{state_of(edit camp, bed)}\t{camp.bed_name(bed)}"
    } else {
      "waiting\t"
    }

    acceptable = camp.beds_for(guest).map(bed => camp.bed_name(bed))
    (camp.guest_name(guest), "{placement}\t{listed(acceptable)}")
  }))
}

// A line for each bed, with tabs between the name, the state, the guest and the acceptable guests.
pub fn bed_table(edit camp: Camp) -> Text {
  table_of(camp.beds().map(bed => {
    placement = if camp.holder_of(bed) is some(holder) {
      "{state_of(edit camp, bed)}\t{camp.guest_name(holder.guest)}"
    } else {
      "free\t"
    }

    acceptable = camp.guests_for(bed).map(guest => camp.guest_name(guest))
    (camp.bed_name(bed), "{placement}\t{listed(acceptable)}")
  }))
}

// A line for each host, with tabs between the name, the number of guests, the limit, the beds and
// the welcome guests.
pub fn host_table(edit camp: Camp) -> Text {
  table_of(camp.hosts().map(host => {
    limit = limit_text(camp.limit_of(host))
    beds = camp.beds_at(host).map(bed => camp.bed_name(bed))
    welcome = camp.welcome_guests(host).map(guest => camp.guest_name(guest))
    (camp.host_name(host), "{camp.guest_count(host)}\t{limit}\t{listed(beds)}\t{listed(welcome)}")
  }))
}

pub fn limit_text(limit: Limit?) -> Text {
  if limit is some(most) { "{most}" } else { "none" }
}

fn state_of(edit camp: Camp, taken: Bed) -> Text {
  if camp.is_confirmed(taken) { "confirmed" } else { "placed" }
}

pub fn moves_text(moves: [Move]) -> Text { moves.map(move => "{move_text(move)}\n").join("") }

fn move_text(move: Move) -> Text {
  match (move.from, move.to) {
    (some(from), :bed(to)) => "{move.guest} moves from {from} to {to}."
    (some(from), :namesake(to, old_host, new_host)) =>
      "{move.guest} moves from {from} ({host_text(old_host)}) to {to} ({host_text(new_host)})."
    (none, :bed(to)) => "{move.guest} gets {to}."
    (some(from), :waiting_list) => "{move.guest} loses {from}, and has no bed."
    (some(from), :gone) => "{move.guest} leaves {from}."
    (none, :namesake(_, _, _) | :waiting_list | :gone) => panic("a move changes a guest's bed")
  }
}

fn host_text(host: Str?) -> Str { host else "no host" }

pub fn shortage_text(edit camp: Camp, groups: [Group]) -> Text {
  if groups.is_empty() { return "Nobody is waiting.\n" }
  var text = ""
  for group in groups {
    text.add(group_text(edit camp, group))
    if not group.confirmed_beds.is_empty() {
      text.add(
        "  Confirmed for others: {listed(group.confirmed_beds.map(bed => camp.bed_name(bed)))}\n"
      )
    }

    if not group.full_hosts.is_empty() {
      hosts = group.full_hosts.map(host => camp.host_name(host))
      text.add("  Full hosts: {listed(hosts.sorted_by(name => unicode.name_key(name)))}\n")
    }
  }

  text
}

fn group_text(edit camp: Camp, group: Group) -> Text {
  waiting = listed(group.waiting.map(guest => camp.guest_name(guest)))
  if group.beds.is_empty() {
    return "{waiting} is waiting, and has no bed to compete for.\n"
  }

  """
    {group.waiting.size + group.housed.size} guests compete for {group.beds.size.with_noun("bed", "beds")}.
      Waiting: {waiting}
      Housed: {listed(group.housed.map(guest => camp.guest_name(guest)))}
      Beds: {listed(group.beds.map(bed => camp.bed_name(bed)))}

    """
}

pub fn census_text(census: Census) -> Text {
  """
    The camp is sound.
      Guests: {census.guests}, with {census.housed} housed and {census.confirmed} confirmed
      Beds: {census.beds}
      Pairings: {census.pairings}

    """
}

pub fn refusal_text(refusal: Refusal) -> Text {
  match refusal {
    :unknown(index, name) => "there's no {index.noun} named {name}"
    :name_is_taken(index, name) => "there's already a {index.noun} named {name}"
    :needs_retyping(index, name) =>
      "the {index.noun}'s name {name} has a hidden character or a double space: retype it"
    :not_acceptable(guest, bed) => "{bed} isn't acceptable for {guest}: allow it first"
    :confirmed(guest, bed) => "{guest} is confirmed in {bed}: release them first"
    :has_no_bed(guest) => "{guest} is waiting, and has no bed to move from"
    :host_is_full(host, limit) => "{host} is full, with a limit of {limit}: raise it first"
    :has_other_host(bed, host) => "{bed} already belongs to {host}"
    :too_many_confirmed(host, confirmed, limit) =>
      "{host} would have {confirmed} confirmed, and a limit of {limit}: release someone first"
    :not_an_edit => "a batch can only hold edits"
  }
}

fn table_of(rows: [(Name, Text)]) -> Text {
  var lines = rows.map(((name, rest)) => (unicode.name_key(name), "{name}\t{rest}\n"))
  lines.sort()
  lines.map(((_, line)) => line[..]).join("")
}

fn listed(names: [Name]) -> Text { names.map(name => list_item(name)).join(", ") }

// A name is quoted if it would look like two, or like the start of a quoted one.
fn list_item(name: Name) -> Text {
  if name.has(',') or name.starts_with("'") { shlex.quote(name) } else { copy name }
}
