// What the mentor sees: the biases that keep returning, and the reviews behind them.
import error
import json { Json }
import server/http { Request, Staff }
import server/verbs { Verbs }
import /src/biases { Recurrence, recent_valuations }
import /src/reviews
import /src/state { database, State }
import ./paging { Page, Wanted }
import ./replies { ValuationReply }

pub fn add_routes(edit router: http.Router<Text>) {
  router.read("GET /mentor/biases", show_class)
  router.read("GET /mentor/trainees", list_trainees)
  router.read("GET /mentor/trainees/:id/valuations", list_valuations)
}

data Habits { reviewed: Int, recurring: List<Recurrence> }

fn habits_of(state: State, mentor: Staff<Text>, trainee_id: Str) -> Habits {
  recent = state.closed_valuations(mentor, trainee_id).limit(recent_valuations).to_list()
  shown = recent.flat_map((((_, day), valuation)) => {
    evidence = reviews.gather(state.town, day, valuation) else panic("its day has closed")
    biases.shown_by(valuation, evidence)
  })

  Habits { reviewed: recent.size, recurring: biases.recurring(shown) }
}

data SharedBias { bias: Text, trainees: Int }
data ClassReply is Json { trainees: Int, recurring: List<SharedBias> }

fn show_class(mentor: Staff<Text>, request: Request) -> ClassReply {
  database.read(request, state => {
    roster = state.roster().keys()
    var counts = Map<Text, Int>()
    for id in roster {
      for habit in habits_of(state, mentor, id).recurring { counts.increment(habit.bias.code()) }
    }

    recurring = counts.map((bias, trainees) => SharedBias { bias, trainees })
    ClassReply {
      trainees: roster.size,
      recurring: recurring.sorted_by(it => (-it.trainees, it.bias[..])),
    }
  })
}

// A bias was there `times` times in the trainee's latest `reviewed` valuations.
data BiasReply { bias: Text, times: Int }
data TraineeReply is Json { id: Text, name: Text, reviewed: Int, recurring: List<BiasReply> }

fn list_trainees(mentor: Staff<Text>, request: Request, wanted: Wanted) -> Page<TraineeReply> {
  database.read(request, state => {
    Page(state.roster().page(wanted.from, wanted.limit, (id, trainee) => {
      Habits { reviewed, recurring } = habits_of(state, mentor, id)
      TraineeReply {
        id,
        name: trainee.name,
        reviewed,
        recurring: recurring.map(it => BiasReply { bias: it.bias.code(), times: it.times }),
      }
    }))
  })
}

fn list_valuations(
  mentor: Staff<Text>,
  request: Request,
  id: Str,
  wanted: Wanted,
) -> Page<ValuationReply> {
  database.read(request, state => {
    if not state.is_trainee(id) { fail error.not_found() }
    rows = state.closed_valuations(mentor, id)
    Page(
      rows.page(
        wanted.from,
        wanted.limit,
        ((_, day), valuation) => ValuationReply(state.town, day, valuation),
      )
    )
  })
}
