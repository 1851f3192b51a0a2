// The stored data, and the rules that every change to it has to follow.

import error
import random { Rng }
import server/saved_state { Tx }
import server/store
import ./town { DayNumber, Town }

pub data Trainee { name: Text }

pub type State {
  pub readonly town: Town = Town(),
  trainees: store.Table<Text, Trainee> = store.Table(),  // by member id
}

pub State is store.Tables

pub const database = saved_state.Database<State>.new()

pub State is saved_state.Stored {
  keeps_members = true

  // This runs after every change, whichever route or job made it. If a rule is broken, nothing is
  // saved.
  fn rules(before: State, after: State, edit tx: Tx) {
    State { town, trainees } = after  // A new table won't compile until it's listed here.

    kept_history =
      tx.keeps_rule("the town's history never changes", town.keeps_history(before.town))
    proved require kept_history

    is_own_place = trainees.all_changes(before.trainees, (id, _, _) => id == tx.user_id)
    kept_own_place = tx.keeps_rule("a trainee joins and leaves only as themselves", is_own_place)
    proved require kept_own_place
  }
}

// ## The town

pub fn State.found_town(edit self, tx: Tx) {
  if @town.is_founded() { return }
  var rng = fresh_rng()
  @town.found(edit rng, tx.now)
}

// Naming the day means that a repeated or late request can't close the next one too.
pub fn State.close_day(edit self, tx: Tx, number: DayNumber) {
  if error.found(@town.day(number)).sale is not none { fail day_closed() }
  var rng = fresh_rng()
  @town.close_today(edit rng, tx.now)
}

fn day_closed() -> error.Error { error.conflict("That day has closed.", code: "day_closed") }

// No seed is kept, so nothing that's stored or shown tells what the next buyers will do.
fn fresh_rng() -> Rng { random.new(Random.bytes(8).load_le64(0)) }

// ## Trainees

pub fn State.enroll(edit self, tx: Tx, name: Str) { @trainees.insert(tx.user_id, Trainee { name }) }

// Deletes what a member leaves behind. The library calls it as that member.
pub fn State.remove_member(edit self, edit tx: Tx, _member_id: Str) {
  State { town: _, trainees: _ } = self  // A new table won't compile until it's listed here.
  @trainees.remove(tx.user_id)
}
