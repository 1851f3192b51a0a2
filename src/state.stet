// The stored data, the rules that every change to it has to follow, and the changes themselves.
// Any member may know who is in the class. access.stet says who may read a valuation.
part access

import error
import random { Rng }
import server/saved_state { Tx }
import server/store
import ./roles { is_mentor }
import ./town { DayNumber, SaleId, Town }
import ./valuations { Adjustments, Figure, Proposal, Valuation }

pub data Trainee { name: Text }

// A trainee's id, and the day that they valued.
pub type Entry = (Text, DayNumber)

// `uses` finds a day's valuations that rest on a sale.
data ValuationIndexes { uses: store.Index<(SaleId, DayNumber)> }

ValuationIndexes is store.Indexes<Entry, Valuation> {
  fn add_keys(edit self, entry: Entry, valuation: Valuation) {
    claim every sale: SaleId, on: DayNumber {
      @uses.has((sale, on))
        == ((old @uses).has((sale, on)) or (on == entry.1 and valuation.rests_on(sale)))
    }

    (_, day) = entry
    [first, second, third] = valuation.comparisons
    @uses.add((first.sale, day))
    @uses.add((second.sale, day))
    @uses.add((third.sale, day))
  }
}

pub type State {
  pub readonly town: Town = Town(),
  trainees: store.Table<Text, Trainee> = store.Table(),  // by member id
  valuations: store.Table<Entry, Valuation, store.InMemory, ValuationIndexes> = store.Table(),
}

pub State is store.Tables

// For privacy.stet: everything is the same but what the town keeps secret. A new table has to be
// listed here.
pub spec fn State.differs_only_in_secrets(self, other: State) -> Bool {
  State { town, trainees, valuations } = self
  town.differs_only_in_secrets(other.town)
    and identical(trainees, other.trainees)
    and identical(valuations, other.valuations)
}

pub const database = saved_state.Database<State>.new()

pub State is saved_state.Stored {
  keeps_members = true

  // This runs after every change, whichever route or job made it. If a rule is broken, nothing is
  // saved.
  fn rules(before: State, after: State, edit tx: Tx) {
    // A new table won't compile until it's listed here.
    State { town, trainees, valuations } = after

    kept_history =
      tx.keeps_rule("the town's history never changes", town.keeps_history(before.town))
    proved require kept_history

    kept_own_house =
      tx.keeps_rule("a day's sale is of its own house", town.sells_each_days_house(before.town))
    proved require kept_own_house

    kept_dates =
      tx.keeps_rule("a sale is dated when it's made", town.dates_new_sales(before.town, tx.now))
    proved require kept_dates

    kept_slow_drift = tx.keeps_rule("tastes change slowly", town.drifts_slowly(before.town))
    proved require kept_slow_drift

    is_own_place = trainees.all_changes(before.trainees, (id, _, _) => id == tx.user_id)
    kept_own_place = tx.keeps_rule("a trainee joins and leaves only as themselves", is_own_place)
    proved require kept_own_place

    is_own_work = valuations.all_changes(before.valuations, ((id, _), _, _) => id == tx.user_id)
    kept_own_work = tx.keeps_rule("a trainee changes only their own valuations", is_own_work)
    proved require kept_own_work

    is_in_time = valuations.all_changes(before.valuations, ((id, day), _, valuation) => {
      if valuation is none {
        not trainees.has(id)
      } else {
        trainees.has(id) and town.is_open(day, tx.now)
      }
    })

    kept_in_time = tx.keeps_rule(
      "a valuation is made on its day, and stays until its trainee leaves",
      is_in_time,
    )
    proved require kept_in_time

    rests_on_the_past = valuations.all_changes(before.valuations, (_, _, changed) => {
      valuation = changed else return true
      valuation.submitted_at == tx.now and valuation.comparisons.all(it => {
        before.town.sale(it.sale) is some(sale)
          and sale.price == it.price
          and sale.sold_at <= tx.now
      })
    })

    kept_the_past =
      tx.keeps_rule("a valuation rests on sales that were already completed", rests_on_the_past)
    proved require kept_the_past

    // This can't be a claim on Valuation, since some that break it were saved before it was a rule.
    has_prices_above_zero = valuations.all_changes(before.valuations, (_, _, changed) => {
      valuation = changed else return true
      valuation.comparisons.all(it => {
        Adjustments { space, condition, quiet, schools, market } = it.adjustments
        it.price + space + condition + quiet + schools + market > 0
      })
    })

    kept_above_zero =
      tx.keeps_rule("a new valuation's adjusted prices are above $0", has_prices_above_zero)
    proved require kept_above_zero

    tx.guard_rule("a mentor never leaves the class without one", not leaves_no_mentor(tx))

    // Only the tests that break a rule on purpose skip this.
    if not tx.skips_proof {
      proved require if before.town.is_valid() { town.is_valid() }
    }
  }
}

// Whether a mentor is making this change, and the class would have none after it. Anyone else's
// change is let off, since a class can be played before it has a mentor.
pub fn leaves_no_mentor(tx: Tx) -> Bool {
  if not is_mentor(tx.role) { return false }

  // This saves reading the whole class, unless the mentor has gone.
  if tx.members.get(tx.user_id) is some(caller) and is_mentor(caller.role) { return false }
  tx.members.list().items.all(member => not is_mentor(member.role))
}

// ## The town

pub fn State.found_town(edit self, tx: Tx) {
  if @town.is_founded() { return }
  var rng = fresh_rng()
  @town.found(edit rng, tx.now)
}

// Naming the day means that a repeated or late request can't close the next one too.
pub fn State.close_day(edit self, tx: Tx, number: DayNumber) {
  _ = error.found(@town.day(number))
  if @town.is_closed(number) { fail day_closed() }
  var rng = fresh_rng()
  @town.close_today(edit rng, tx.now)
}

fn day_closed() -> error.Error { error.conflict("That day has closed.", code: "day_closed") }

// No seed is kept, so nothing that's stored or shown tells what the next buyers will do.
fn fresh_rng() -> Rng { random.new(Random.bytes(8).load_le64(0)) }

// ## Trainees

pub fn State.is_trainee(self, id: Str) -> Bool { @trainees.has(id) }

// The class by id, as an iterator, which a route can take a page of without reading the rest.
pub fn State.roster(self) -> store.Iter<Text, Trainee> {
  from self
  claim not result.has_started

  @trainees.all()
}

// The same rows as a list. The rankings' claims need one, to say that every trainee is in them.
pub fn State.roster_list(self) -> List<(Text, Trainee)> {
  claim result == @trainees.entries()

  @trainees.all().to_list()
}

pub fn State.enroll(edit self, tx: Tx, name: Str) { @trainees.insert(tx.user_id, Trainee { name }) }

// A second valuation on the same day replaces the first.
pub fn State.submit(edit self, tx: Tx, day: DayNumber, proposal: Proposal) -> Valuation {
  // The rules would also hold if every valuation were refused, or another were saved in its place.
  claim if (old self).is_trainee(tx.user_id) and (old @town).is_open(day, tx.now) {
    if proposal.check(old @town, tx.now) returns checked {
      succeeds and result == checked and @valuations.row((tx.user_id, day)) == checked
    }
  }

  if not @is_trainee(tx.user_id) { fail error.forbidden("Only a trainee can play.") }
  _ = error.found(@town.day(day))
  if not @town.is_open(day, tx.now) { fail day_closed() }

  valuation = proposal.check(@town, tx.now)
  @valuations.put((tx.user_id, day), valuation)
  valuation
}

// Deletes what a member leaves behind. The library calls it as that member.
pub fn State.remove_member(edit self, edit tx: Tx, _member_id: Str) {
  // A new table won't compile until it's listed here.
  State { town: _, trainees: _, valuations: _ } = self
  @trainees.remove(tx.user_id)
  _ = @valuations.remove_range(:under(tx.user_id))
}
