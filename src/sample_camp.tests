// A store in memory, for the tests of the search.
import ./plan { Bed, Guest, Holder, Home, Plan, Store }

// Guest n accepts the beds in `accepts[n]`.
pub data Sample {
  accepts: List<List<Bed>>,
  holders: Map<Bed, Holder> = Map(),
  homes: List<Home> = [],
}

pub Sample is Store {
  spec fn has_pairings(self, guest: Guest, beds: [Bed]) -> Bool {
    @accepts.get(Int(guest)) is some(all) and all == beds
  }

  spec fn has_holder(self, bed: Bed, holder: Holder?) -> Bool { @holders.get(bed) == holder }
  spec fn has_home(self, home: Home) -> Bool { @homes.has(home) }

  spec fn is_unlimited(self, bed: Bed) -> Bool {
    every home in @homes { not home.beds.has(bed) }
  }

  spec fn is_unchanged_since(self, earlier: Sample) -> Bool { identical(self, earlier) }

  fn read_pairings(edit self, guest: Guest) -> List<Bed> { @accepts[Int(guest)] }
  fn read_holder(edit self, bed: Bed) -> Holder? { @holders.get(bed) }
  fn read_home(edit self, bed: Bed) -> Home? { @homes.first_where(home => home.beds.has(bed)) }
}

pub fn Sample.waiting(self) -> List<Guest> {
  guests = List.filled_by(@accepts.size, n => Guest(n))
  guests.filter(guest => not @holders.any((_, holder) => holder.guest == guest))
}

pub fn Sample.plan(self) -> Plan {
  var store = copy self
  plan.house(@waiting(), edit store)
}
