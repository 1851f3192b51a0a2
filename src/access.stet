// Who may see a valuation. State's table of them is private, so routes read it only through these
// functions.
part of state

import server/http { SignedIn }

pub fn State.own_valuation(self, caller: SignedIn<Text>, day: DayNumber) -> Valuation? {
  @valuations.get((caller.id, day))
}

// The caller's valuations, newest first.
pub fn State.own_valuations(self, caller: SignedIn<Text>) -> store.Iter<Entry, Valuation> {
  from self
  claim not result.has_started

  @valuations.all().under(caller.id).reversed()
}

// Every trainee, with their id. Any member may know who is in the class.
pub fn State.roster(self) -> List<(Text, Trainee)> { @trainees.all().to_list() }

// For the rankings. A figure is nobody else's business until its house has sold.
pub fn State.closed_figure(self, trainee_id: Str, day: DayNumber) -> Figure? {
  claim if @town.day(day)?.sale is none {
    result is none
  } else {
    result == @valuations.row((trainee_id, day))?.figure
  }

  if @town.is_closed(day) { @valuations.get((trainee_id, day))?.figure } else { none }
}
