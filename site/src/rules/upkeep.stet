// The changes that the agent can make to the register.
import ./buyers { Buyer }
import ./households { Household, distinct, gather }

// The register as it now stands. A household that she has changed keeps its place, and those that
// she has added come last.
pub fn with_changes(register: [Buyer], changed: [Household]) -> List<Household> {
  claim result.all_distinct(household => household.id)

  registered = gather(register)
  ids = distinct((registered + changed).map(household => household.id))
  ids.filter_map(id => with_id(changed, id) else with_id(registered, id))
}

pub fn with_id(households: [Household], id: Int) -> Household? {
  households.first_where(household => household.id == id)
}

pub type Change = set_looking(Bool)

pub type Problem = gone

pub data Refused { problems: List<Problem> }

pub fn amended(household: Household, change: Change) -> Household {
  match change {
    :set_looking(is_looking) => Household { ..household, is_looking }
  }
}
