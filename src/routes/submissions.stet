// A trainee's own valuations.
import error
import server/http { Request, Response, SignedIn }
import server/saved_state { Tx }
import server/verbs { Verbs }
import /src/state { database, State }
import /src/town { DayNumber }
import /src/valuations { Proposal, Refusal }
import ./paging { Page, PageQuery }
import ./valuation_replies { ValuationReply }

pub fn add_routes(edit router: http.Router<Text>) {
  router.write("PUT /days/:day/valuation", submit)
  router.read("GET /days/:day/valuation", show)
  router.read("GET /valuations", list)
}

fn submit(
  caller: SignedIn<Text>,
  request: Request,
  day: DayNumber,
  proposal: Proposal,
) -> Response {
  database.write(request, caller, (state, tx) => {
    http.json_of(200, save(edit state, tx, day, proposal))
  })
}

fn show(caller: SignedIn<Text>, day: DayNumber) -> ValuationReply {
  own_reply(database.state(), caller, day)
}

fn list(caller: SignedIn<Text>, request: Request, wanted: PageQuery) -> Page<ValuationReply> {
  database.read(request, state => own_page(state, caller, wanted))
}

pub fn save(edit state: State, tx: Tx, day: DayNumber, proposal: Proposal) -> ValuationReply {
  valuation = state.submit(tx, day, proposal) catch Refusal(refusal) { fail explain(refusal) }
  ValuationReply(state.town, day, valuation)
}

fn explain(refusal: Refusal) -> error.Error {
  match refusal {
    :not_completed(id) => error.new(422, "Sale {id} isn't a completed sale.", "sale_not_completed")
    :repeated_sale => error.new(422, "Choose three different sales.", "repeated_sale")
    :weights_come_to(sum) => error.new(422, "The weights come to {sum}, not 100.", "wrong_weights")
    :adds_up_to(sum) => error.new(422, "The adjusted prices add up to {sum}.", "does_not_add_up")
    :adjusted_too_low(id) =>
      error.new(422, "Sale {id}'s adjusted price has to be above $0.", "adjusted_price_too_low")
  }
}

pub fn own_reply(state: State, caller: SignedIn<Text>, day: DayNumber) -> ValuationReply {
  ValuationReply(state.town, day, error.found(state.own_valuation(caller, day)))
}

pub fn own_page(state: State, caller: SignedIn<Text>, wanted: PageQuery) -> Page<ValuationReply> {
  valuation_replies.valuation_page(state.town, state.own_valuations(caller), wanted)
}
