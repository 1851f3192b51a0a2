// What the mentor sees: the biases that recur, and the reviews behind them.
import error
import json { Json }
import server/http { Request, Staff }
import server/verbs { Verbs }
import /src/biases { Bias }
import /src/houses { Feature }
import /src/recurring_biases { RecurringBias, recent_reviews }
import /src/reviews
import /src/state { database, Entry, State }
import /src/town { Town }
import /src/valuations { Valuation }
import ./paging { Page, PageQuery }
import ./valuation_replies { ValuationReply }

pub fn add_routes(edit router: http.Router<Text>) {
  router.read("GET /mentor/biases", show_class)
  router.read("GET /mentor/trainees", list_trainees)
  router.read("GET /mentor/trainees/:id/valuations", list_valuations)
}

fn show_class(mentor: Staff<Text>, request: Request) -> ClassReply {
  database.read(request, state => class_reply(state, mentor))
}

fn list_trainees(mentor: Staff<Text>, request: Request, wanted: PageQuery) -> Page<TraineeReply> {
  database.read(request, state => trainees_page(state, mentor, wanted))
}

fn list_valuations(
  mentor: Staff<Text>,
  request: Request,
  id: Str,
  wanted: PageQuery,
) -> Page<ValuationReply> {
  database.read(request, state => valuations_page(state, mentor, id, wanted))
}

// What a trainee's recent reviews come to.
data Summary { reviewed: Int, recurring: List<RecurringBias> }

fn summary_of(state: State, mentor: Staff<Text>, trainee_id: Str) -> Summary {
  // This lets privacy.stet follow it through a whole class.
  claim identical(
    result,
    Summary(recent_of(state, mentor, trainee_id).map(row => biases_in(state.town, row))),
  )

  Summary(recent_of(state, mentor, trainee_id).map(row => biases_in(state.town, row)))
}

fn recent_of(state: State, mentor: Staff<Text>, trainee_id: Str) -> List<(Entry, Valuation)> {
  state.closed_valuations(mentor, trainee_id).limit(recent_reviews).to_list()
}

pub fn biases_in(town: Town, row: (Entry, Valuation)) -> List<Bias> {
  ((_, day), valuation) = row
  evidence = reviews.gather(town, day, valuation) else panic("its day has closed")
  biases.shown_by(valuation, evidence)
}

// `shown` has a list of biases for each review.
fn Summary.new(shown: [List<Bias>]) -> Summary {
  // No run of mistakes about a feature is hidden from the mentor, whichever way each one went.
  claim every feature: Feature {
    if shown.count(review => review.any(bias => bias.is_about(feature))) >= 5 {
      any it in result.recurring { it.bias.is_about(feature) }
    }
  }

  Summary { reviewed: shown.size, recurring: recurring_biases.recurring(shown) }
}

pub data SharedBias { bias: Text, trainees: Int }
pub data ClassReply is Json { trainees: Int, recurring: List<SharedBias> }

pub fn class_reply(state: State, mentor: Staff<Text>) -> ClassReply {
  tally(state.roster().keys().map(id => summary_of(state, mentor, id)))
}

fn tally(class: [Summary]) -> ClassReply {
  var counts = Map<Text, Int>()
  for summary in class {
    for it in summary.recurring { counts.increment(it.bias.code()) }
  }

  recurring = counts.map((bias, trainees) => SharedBias { bias, trainees })
  ClassReply {
    trainees: class.size,
    recurring: recurring.sorted_by(it => (-it.trainees, it.bias[..])),
  }
}

// A bias was there `times` times in the trainee's latest `reviewed` valuations.
pub data BiasReply { bias: Text, times: Int }
pub data TraineeReply is Json { id: Text, name: Text, reviewed: Int, recurring: List<BiasReply> }

pub fn trainees_page(state: State, mentor: Staff<Text>, wanted: PageQuery) -> Page<TraineeReply> {
  page = state.roster().page(wanted.from, wanted.limit, (id, trainee) => (id, trainee.name))
  items = page.items.map(((id, name)) => {
    Summary { reviewed, recurring } = summary_of(state, mentor, id)
    TraineeReply {
      id,
      name,
      reviewed,
      recurring: recurring.map(it => BiasReply { bias: it.bias.code(), times: it.times }),
    }
  })

  Page { items, next: page.next }
}

pub fn valuations_page(
  state: State,
  mentor: Staff<Text>,
  id: Str,
  wanted: PageQuery,
) -> Page<ValuationReply> {
  if not state.is_trainee(id) { fail error.not_found() }
  valuation_replies.valuation_page(state.town, state.closed_valuations(mentor, id), wanted)
}
