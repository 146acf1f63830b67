// The text that the commands print.
import shlex
import unicode
import ./camp { Camp, Refusal }
import ./names { Name }

// A line for each guest, with tabs between the name and the acceptable beds.
pub fn guest_table(edit camp: Camp) -> Text {
  table_of(camp.guests().map(guest => {
    acceptable = camp.beds_for(guest).map(bed => camp.bed_name(bed))
    (camp.guest_name(guest), listed(acceptable))
  }))
}

// A line for each bed, with tabs between the name and the acceptable guests.
pub fn bed_table(edit camp: Camp) -> Text {
  table_of(camp.beds().map(bed => {
    acceptable = camp.guests_for(bed).map(guest => camp.guest_name(guest))
    (camp.bed_name(bed), listed(acceptable))
  }))
}

pub fn refusal_text(refusal: Refusal) -> Text {
  match refusal {
    :unknown(index, name) => "there's no {index.noun} named {name}"
    :name_is_taken(index, name) => "there's already a {index.noun} named {name}"
  }
}

fn table_of(rows: [(Name, Text)]) -> Text {
  var lines = rows.map(((name, rest)) => (unicode.name_key(name), "{name}\t{rest}\n"))
  lines.sort()
  lines.map(((_, line)) => line[..]).join("")
}

// A name with a comma in it is quoted, so that it doesn't look like two.
fn listed(names: [Name]) -> Text {
  names.map(name => if name.has(',') { shlex.quote(name) } else { copy name }).join(", ")
}
