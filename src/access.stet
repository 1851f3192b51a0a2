// Who may see a valuation, or anything that's worked out from one. State's table of them is
// private, so routes read it only through these functions.
part of state

import server/http { SignedIn, Staff }

pub fn State.own_valuation(self, caller: SignedIn<Text>, day: DayNumber) -> Valuation? {
  claim result == @valuations.row((caller.id, day))

  @valuations.get((caller.id, day))
}

// The caller's valuations, newest first.
pub fn State.own_valuations(self, caller: SignedIn<Text>) -> store.Iter<Entry, Valuation> {
  from self
  claim not result.has_started
  claim every id: Text, day: DayNumber {
    result.rows_left().get((id, day))
      == if id == caller.id { @valuations.row((id, day)) } else { none }
  }

  @valuations.all().under(caller.id).reversed()
}

// For the rankings. A figure is nobody else's business until its house has sold.
pub fn State.closed_figure(self, trainee_id: Str, day: DayNumber) -> Figure? {
  claim if @town.day(day)?.sale is none {
    result is none
  } else {
    result == @valuations.row((trainee_id, day))?.figure
  }

  if @town.is_closed(day) { @valuations.get((trainee_id, day))?.figure } else { none }
}

// A trainee's valuations before today's, newest first.
pub fn State.closed_valuations(
  self,
  _mentor: Staff<Text>,
  trainee_id: Str,
) -> store.Iter<Entry, Valuation> {
  from self
  claim not result.has_started
  claim every id: Text, day: DayNumber {
    result.rows_left().get((id, day))
      == if id == trainee_id and day < @town.today() { @valuations.row((id, day)) } else { none }
  }

  // Not even the mentor is shown a valuation that could still be changed.
  claim every day: DayNumber, now: Moment {
    if @town.is_valid() and @town.is_open(day, now) {
      result.rows_left().get((trainee_id, day)) is none
    }
  }

  @valuations.all().under(trainee_id).before((trainee_id, @town.today())).reversed()
}

pub data Usage { times: Int, last_day: DayNumber? }

// How much the class has leaned on a sale. Today's valuations are left out, since a count that
// moved would tell everyone which sales a trainee had just chosen.
pub fn State.closed_usage(self, sale: SaleId) -> Usage {
  // The store only promises to count up to 1 << 50.
  claim result.times
    == range_list(1, @town.today()).sum(day => min(@uses_on(sale, day).size(), 1 << 50))
  claim every day in 1..@town.today() {
    if @uses_on(sale, day).size() > 0 { result.last_day is some(last) and day <= last }
  }

  claim if result.last_day is some(last) {
    1 <= last < @town.today() and @uses_on(sale, last).size() > 0
  }

  var usage = Usage { times: 0, last_day: none }
  for day in 1..@town.today() {
    count = @valuations.count_by(it => it.uses, (sale, day))
    if count > 0 { usage = Usage { times: usage.times + count, last_day: day } }
  }

  usage
}

// A day's valuations that rest on a sale, each once.
spec fn State.uses_on(self, sale: SaleId, day: DayNumber) -> SpecMap<Entry, Valuation> {
  claim every id: Text, on: DayNumber {
    result.has((id, on))
      == (on == day and @valuations.row((id, on)) is some(valuation) and valuation.rests_on(sale))
  }

  @valuations.rows_with(it => it.uses, (sale, day))
}
