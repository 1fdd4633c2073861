// The routes that report pairings. Each report is mined afresh from the data as it is at one
// moment, so it always reflects the latest returns, families and promotions.
//
// A request with several faults is refused for the first of these, in the function that's named:
// 1. `query.read_for_shop` or `read_for_regions`: a name that the report doesn't take, and then a
//    value that its option never allows (400).
// 2. `queue.read_in_turn`: no turn in time (429), or a session that ended while it waited (401).
// 3. `Viewer.open_shop` or `open_regions`: a store (404) or regions (403) that the caller may not
//    see, and then a region that has no store (400).
// 4. `Question.refuse_misfits`: `separate`, then `family` and then `to` (400).
// 5. `gathering.analyze`: too many frequent combinations (422).
import server/http { Later, Request, SignedIn }
import server/verbs { Verbs }
import ./codes { Code }
import ./reports/gathering { chain_report, region_comparison, shop_report }
import ./reports/query { Question, Regions }
import ./reports/queue
import ./reports/replies { Comparison, Report }

pub fn add_routes(edit router: http.Router<Text>) {
  // A request may compute for 40 times its `cpu` in all, so that has to cover the time limit.
  router.with(http.Options { time_limit: 120s, cpu: 4s, memory: 4 << 30 }, group => {
    group.read("GET /stores/:store/pairings", for_shop)
    group.read("GET /pairings", for_chain)
    group.read("GET /comparison", compare_regions)
  })
}

// The handlers only pass on their inputs, since the proofs begin at the functions that they call.
fn for_shop(
  caller: SignedIn<Text>,
  request: Request,
  store: Code,
  asked: Later<Question>,
) -> Report {
  question = query.read_for_shop(request, asked)
  queue.read_in_turn(request, caller, state => shop_report(state, caller, store, question))
}

fn for_chain(
  caller: SignedIn<Text>,
  request: Request,
  wanted: Later<Regions>,
  asked: Later<Question>,
) -> Report {
  (regions, question) = query.read_for_regions(request, wanted, asked)
  queue.read_in_turn(request, caller, state => chain_report(state, caller, regions, question))
}

fn compare_regions(
  caller: SignedIn<Text>,
  request: Request,
  wanted: Later<Regions>,
  asked: Later<Question>,
) -> Comparison {
  (regions, question) = query.read_for_regions(request, wanted, asked)
  queue.read_in_turn(request, caller, state => region_comparison(state, caller, regions, question))
}
