// These tests break each rule in `State.rules` on purpose. The routes never do, so nothing else
// would notice if a rule were weakened or removed.

import ./roles { mentor_role }
import ./samples { choice, noon, proposal_of, sample_town }
import ./tastes { Tastes }
import ./valuations { Usd }

// This lets another module's test change the town's secrets.
pub fn set_fashion(edit state: State, fashion: Tastes) {
  town.set_fashion(edit state.town, fashion)
}

fn plain_proposal(town: Town) -> Proposal {
  proposal_of(town, [choice(1, 50), choice(2, 25), choice(180, 25)])
}

fn valuation_in(town: Town, now: Moment = noon) -> Valuation {
  plain_proposal(town).check(town, now)
}

// It's noon on day 31. Ann and Bo have joined, and Ann valued yesterday's house.
fn sample_state() -> State {
  var state = State { town: sample_town() }
  for id in ["ann", "bo"] { state.trainees.put(id, Trainee { name: id }) }
  state.valuations.put(("ann", 30), valuation_in(state.town))
  state
}

fn is_allowed(user_id: Str, now: Moment = noon, make_edit: fn(edit State)) -> Bool {
  before = sample_state()
  var after = copy before, tx = saved_state.fake_tx(user_id, now)
  make_edit(edit after)
  saved_state.run_rules(before, after, edit tx)
  tx.broken_rule is none
}

fn may_save(user_id: Str, entry: Entry, valuation: Valuation, now: Moment = noon) -> Bool {
  is_allowed(user_id, now, state => state.valuations.put(entry, valuation))
}

test "the town's history never changes" {
  expect not is_allowed("", state => { state.town = Town() })
}

test "a sale is dated when it's made" {
  var rng = random.new(1)
  expect is_allowed("", state => state.town.close_today(edit rng, noon))
  expect not is_allowed("", state => state.town.close_today(edit rng, noon + each(-1ms, 1ms)))
}

test "a trainee joins and leaves only as themselves" {
  expect is_allowed("ann", state => state.trainees.remove("ann"))
  expect not is_allowed("bo", state => state.trainees.remove("ann"))
  expect not is_allowed("bo", state => state.trainees.put("cy", Trainee { name: "Cy" }))
}

test "only a trainee saves a valuation, and only their own" {
  valuation = valuation_in(sample_town())
  expect may_save("ann", ("ann", 31), valuation)
  expect not may_save("bo", ("ann", 31), valuation)
  expect not may_save("mentor", ("mentor", 31), valuation)
}

test "a valuation is made on its day, and stays until its trainee leaves" {
  town = sample_town()
  midnight = noon + 12h
  expect may_save("bo", ("bo", 31), valuation_in(town, midnight - 1ms), midnight - 1ms)
  expect not may_save("bo", ("bo", 31), valuation_in(town, midnight), midnight)
  expect not may_save("bo", ("bo", each(30, 32)), valuation_in(town))
  expect not is_allowed("ann", state => state.valuations.remove(("ann", 30)))
}

test "a valuation rests on sales that were already completed" {
  expect not may_save("bo", ("bo", 31), valuation_in(sample_town(seed: 2)))
  expect not may_save("bo", ("bo", 31), valuation_in(sample_town()), noon + 1h)

  // This sale is completed in the same change.
  expect not is_allowed("bo", state => {
    var rng = random.new(1)
    state.town.close_today(edit rng, noon)
    proposal = proposal_of(state.town, [choice(1, 50), choice(2, 25), choice(181, 25)])
    state.valuations.put(("bo", 32), proposal.check(state.town, noon))
  })
}

// Like `valuation_in`, but with one of the sales adjusted to that many dollars.
fn valuation_with_price(position: Int, dollars: Int) -> Valuation {
  var comparisons = valuation_in(sample_town()).comparisons
  change = dollars - comparisons[position].price
  comparisons[position].adjustments =
    each(Adjustments { quiet: change }, Adjustments { market: change })
  Valuation(Usd.units(comparisons.sum(it => it.weight * it.adjusted_price())), comparisons, noon)
}

test "a new valuation's adjusted prices are above $0" {
  position = each(0..3)
  expect may_save("bo", ("bo", 31), valuation_with_price(position, 1))
  expect not may_save("bo", ("bo", 31), valuation_with_price(position, each(0, -1)))
}

test "a valuation that was saved before that rule can be replaced, or deleted on leaving" {
  var before = sample_state()
  before.valuations.put(("bo", 31), valuation_with_price(1, -1))
  var after = copy before, tx = saved_state.fake_tx("bo", noon)
  if each(false, true) {
    _ = after.submit(tx, 31, plain_proposal(after.town))
  } else {
    after.remove_member(edit tx, "bo")
  }

  saved_state.run_rules(before, after, edit tx)
  expect tx.broken_rule is none
}

// A fake change has no members at all, as if the last mentor had just gone.
test "a mentor never leaves the class without one" {
  role = each(0, mentor_role)
  var tx = saved_state.fake_tx("ann", noon, role)
  saved_state.run_rules(sample_state(), sample_state(), edit tx)
  expect (tx.broken_rule is none) == (role == 0)
}

test "a valuation is refused at the deadline, even if the day hasn't been closed yet" {
  var state = sample_state()
  proposal = plain_proposal(state.town)
  expect state.submit(saved_state.fake_tx("bo", noon + 12h), 31, proposal) fails error.Error {
    status: 409,
    ..,
  }
}

test "a leaver's rows are deleted, and nobody else's are" {
  var state = sample_state(), tx = saved_state.fake_tx("ann", noon)
  state.valuations.put(("bo", 31), valuation_in(state.town))
  state.remove_member(edit tx, "ann")
  expect state.trainees.all().keys() == ["bo"] and state.valuations.all().keys() == [("bo", 31)]
}

// There are few trainees and sales, so that steps often meet.
type Who = ann | bo | cy
type Pick = Int where 0 <= it <= 4
type Step = value(Who, Pick) | leave(Who) | close

const picked_sales = [1, 2, 10, 179, 180]

test "a sale's usage agrees with a plain count of the closed days' valuations" (steps: List<Step>) {
  var state = State { town: sample_town() }, rng = random.new(1), today = 31
  var model = Map<(Text, Int), List<Int>>()
  for step in steps {
    match step {
      :value(who, pick) => {
        tx = saved_state.fake_tx(who.name, noon)
        if not state.is_trainee(who.name) { state.enroll(tx, who.name) }
        ids = [0, 1, 3].map(offset => picked_sales[(pick + offset) % 5])
        choices = [choice(ids[0], 98), choice(ids[1], 1), choice(ids[2], 1)]
        _ = state.submit(tx, today, proposal_of(state.town, choices))
        model[(who.name, today)] = ids
      }
      :leave(who) => {
        var tx = saved_state.fake_tx(who.name, noon)
        state.remove_member(edit tx, who.name)
        model.retain(((id, _), _) => id != who.name)
      }
      :close => {
        state.town.close_today(edit rng, noon)
        today += 1
      }
    }

    for sale in picked_sales {
      days =
        model.filter_map(((_, day), ids) => if day < today and ids.has(sale) { day } else { none })
      expect state.closed_usage(sale) == Usage { times: days.size, last_day: days.max() }
    }
  }
}
