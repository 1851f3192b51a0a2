// Who may see a valuation. State's table of them is private, so routes read it only through these
// functions.
part of state

import server/http { SignedIn }

pub fn State.own_valuation(self, caller: SignedIn<Text>, day: DayNumber) -> Valuation? {
  @valuations.get((caller.id, day))
}

// The caller's valuations, newest first.
pub fn State.own_valuations(self, caller: SignedIn<Text>) -> store.Iter<Entry, Valuation> {
  from self
  claim not result.has_started

  @valuations.all().under(caller.id).reversed()
}
