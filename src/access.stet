// Who may see what. Routes read State's tables only through these functions.
part of state

import error
import server/http { SignedIn }

pub fn State.own_profile(self, caller: SignedIn<Text>) -> Trainee {
  error.found(@trainees.get(caller.id))
}
