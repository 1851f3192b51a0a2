// Proves that the routes keep the open day's two secrets: the town's tastes, and which sales a
// trainee has chosen. Nothing calls this code.
import error
import server/http { SignedIn, Staff }
import server/saved_state { Tx }
import ./routes/days
import ./routes/market
import ./routes/mentor
import ./routes/paging { PageQuery }
import ./routes/rankings
import ./routes/sales
import ./routes/submissions
import ./state { Entry, State }
import ./town { DayNumber, SaleId, Town }
import ./valuations { Proposal, Valuation }

type Holds = ProofOnly<Bool>

// ## Today's tastes
// No reply, order or refusal depends on today's tastes, and so on today's underlying value, or on
// where tastes are heading.
//
// Each function gives one route's reply two states that differ only in those secrets, and claims
// that it can't tell them apart. One function for all the routes would take too long to prove.

// GET /today
pub fn today(one: State, other: State) -> Holds fails nothing {
  proved require one.differs_only_in_secrets(other)
  claim result

  agree(one, other, it => days.today_reply(it.town))
}

// GET /days/:day
pub fn day(one: State, other: State, day: DayNumber) -> Holds fails nothing {
  proved require one.differs_only_in_secrets(other)
  claim result

  agree(one, other, it => days.day_reply(it.town, day))
}

// GET /sales
pub fn sale_list(one: State, other: State, wanted: PageQuery) -> Holds fails nothing {
  proved require one.differs_only_in_secrets(other)
  claim result

  agree(one, other, it => sales.sales_page(it.town, wanted))
}

// GET /sales/:id
pub fn sale(one: State, other: State, id: SaleId) -> Holds fails nothing {
  proved require one.differs_only_in_secrets(other)
  claim result

  agree(one, other, it => sales.sale_lookup(it, id))
}

// GET /market
pub fn market_list(one: State, other: State, wanted: PageQuery) -> Holds fails nothing {
  proved require one.differs_only_in_secrets(other)
  claim result

  agree(one, other, it => market.market_page(it.town, wanted))
}

// GET /days/:day/valuation
pub fn own_valuation(one: State, other: State, caller: SignedIn<Text>, day: DayNumber) -> Holds
    fails nothing {
  proved require one.differs_only_in_secrets(other)
  claim result

  agree(one, other, it => submissions.own_reply(it, caller, day))
}

// GET /valuations
pub fn own_valuations(one: State, other: State, caller: SignedIn<Text>, wanted: PageQuery) -> Holds
    fails nothing {
  proved require one.differs_only_in_secrets(other)
  claim result

  agree(one, other, it => submissions.own_page(it, caller, wanted))
}

// GET /days/:day/ranking
pub fn day_ranking(
  one: State,
  other: State,
  id: Str,
  day: DayNumber,
  wanted: rankings.RankingQuery,
) -> Holds fails nothing {
  proved require one.differs_only_in_secrets(other)
  claim result

  agree(one, other, it => rankings.day_ranking(it, id, day, wanted))
}

// GET /ranking
pub fn season_ranking(one: State, other: State, id: Str, wanted: rankings.RankingQuery) -> Holds
    fails nothing {
  proved require one.differs_only_in_secrets(other)
  claim result

  agree(one, other, it => rankings.season_ranking(it, id, wanted))
}

// GET /mentor/biases
pub fn class_biases(one: State, other: State, staff: Staff<Text>) -> Holds fails nothing {
  proved require one.differs_only_in_secrets(other)
  claim result

  proof biases_agree(one.town, other.town)
  agree(one, other, it => mentor.class_reply(it, staff))
}

// GET /mentor/trainees
pub fn trainees(one: State, other: State, staff: Staff<Text>, wanted: PageQuery) -> Holds
    fails nothing {
  proved require one.differs_only_in_secrets(other)
  claim result

  proof biases_agree(one.town, other.town)
  agree(one, other, it => mentor.trainees_page(it, staff, wanted))
}

proof fn biases_agree(one: Town, other: Town) {
  require one.differs_only_in_secrets(other)
  claim every row: (Entry, Valuation) {
    identical(mentor.biases_in(one, row), mentor.biases_in(other, row))
  }
}

// GET /mentor/trainees/:id/valuations
pub fn trainee_valuations(
  one: State,
  other: State,
  staff: Staff<Text>,
  id: Str,
  wanted: PageQuery,
) -> Holds fails nothing {
  proved require one.differs_only_in_secrets(other)
  claim result

  agree(one, other, it => mentor.valuations_page(it, staff, id, wanted))
}

// PUT /days/:day/valuation
// A trainee may submit as often as they like, so the least hint would let them home in on the
// answer. Nor is a secret copied into what's saved, where a later read could find it.
pub fn submission(
  edit one: State,
  edit other: State,
  tx: Tx,
  day: DayNumber,
  proposal: Proposal,
) -> Holds fails nothing {
  proved require one.differs_only_in_secrets(other)
  claim result

  first = outcome(() => submissions.save(edit one, tx, day, proposal))
  second = outcome(() => submissions.save(edit other, tx, day, proposal))
  proof_only(identical(first, second) and one.differs_only_in_secrets(other))
}

// ## Today's choices

// GET /sales/:id
// A sale's usage is the same after a submission as before it, or it would give away the trainee's
// choices.
pub fn usage_after_submission(
  edit state: State,
  tx: Tx,
  day: DayNumber,
  proposal: Proposal,
  id: SaleId,
) -> Holds fails nothing {
  proved require state.town.is_valid()
  claim result

  before = state.closed_usage(id)
  _ = outcome(() => submissions.save(edit state, tx, day, proposal))
  after = state.closed_usage(id)
  proof_only(before == after)
}

// ## Comparing replies

fn agree<T>(one: State, other: State, reply: fn(State) -> T fails error.Error) -> Holds {
  first = outcome(() => reply(one))
  second = outcome(() => reply(other))
  proof_only(identical(first, second))
}

type Outcome<T> = replied(T) | refused(error.Error)

fn outcome<T>(reply: fn() -> T fails error.Error) -> Outcome<T> {
  :replied(reply() catch refusal { return :refused(refusal) })
}
