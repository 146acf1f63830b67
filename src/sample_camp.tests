// A store in memory, for the tests of the search.
import ./plan { Bed, Choice, Guest, Holder, Plan, Store }

// Guest n accepts the beds in `accepts[n]`.
pub data Sample { accepts: List<List<Bed>>, holders: Map<Bed, Holder> = Map() }

pub Sample is Store {
  spec fn has_pairings(self, guest: Guest, beds: [Bed]) -> Bool {
    @accepts.get(Int(guest)) is some(all) and all == beds
  }

  spec fn has_holder(self, bed: Bed, holder: Holder?) -> Bool { @holders.get(bed) == holder }
  spec fn is_unchanged_since(self, earlier: Sample) -> Bool { identical(self, earlier) }

  fn choices_for(edit self, guest: Guest) -> List<Choice> {
    @accepts[Int(guest)].map(bed => Choice { bed, holder: @holders.get(bed) })
  }
}

pub fn Sample.waiting(self) -> List<Guest> {
  guests = List.filled_by(@accepts.size, n => Guest(n))
  guests.filter(guest => not @holders.any((_, holder) => holder.guest == guest))
}

pub fn Sample.plan(self) -> Plan {
  var store = copy self
  plan.house(@waiting(), edit store)
}
