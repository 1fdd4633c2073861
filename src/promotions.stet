// The routes for promotion dates.
import error
import json { Json }
import time
import server/http { Request, Response, SignedIn, Staff }
import server/verbs { Verbs }
import ./calendar { Promotion }
import ./codes { Code, ProductList, max_product_list_body }
import ./paging { PageQuery, page_size }
import ./state { database }

pub fn add_routes(edit router: http.Router<Text>) {
  router.read("GET /promotions", list)
  router.write("DELETE /promotions/:id", remove)
  router.with(
    http.Options { max_body: max_product_list_body },
    group => group.write("PUT /promotions/:id", save),
  )
}

data PromotionForm is Json { first_day: time.Date, last_day: time.Date, products: ProductList? }

data PromotionReply is Json {
  id: Text,
  first_day: time.Date,
  last_day: time.Date,
  products: List<Code>?,
}

data PromotionsReply is Json { promotions: List<PromotionReply>, next: Text? }

fn describe(id: Str, promotion: Promotion) -> PromotionReply {
  Promotion { first_day, last_day, products } = promotion
  PromotionReply { id, first_day, last_day, products }
}

fn list(_: SignedIn<Text>, request: Request, query: PageQuery) -> PromotionsReply {
  database.read(request, state => {
    page = state.promotions.all()
      .page(query.cursor, page_size, (id, promotion) => describe(id, promotion))
    PromotionsReply { promotions: page.items, next: page.next }
  })
}

fn save(caller: Staff<Text>, request: Request, id: Code, form: PromotionForm) -> Response {
  PromotionForm { first_day, last_day, products } = form
  if last_day < first_day {
    fail error.with_field(error.bad_request("a promotion can't end before it starts"), "last_day")
  }

  promotion = Promotion {
    first_day,
    last_day,
    products: products.map(all => codes.without_repeats(all)),
  }

  database.write(request, caller, (state, _) => {
    // Any other code is accepted, since a typo can't be told from a product that isn't on sale yet.
    if promotion.products is some(listed)
        and listed.first_where(code => state.names_only_a_family(code)) is some(family) {
      return refuse_family(family)
    }

    state.promotions.put(id, promotion)
    http.json_of(200, describe(id, promotion))
  })
}

// It has the form of `http.coded_errors`, but an Error's message can't hold what the client wrote.
fn refuse_family(id: Str) -> Response {
  refusal = json.object()
    .put("error", "bad_request")
    .put("message", "products: {id} is a family, so list its products")
    .put("field", "products")
  http.json(400, refusal.finish())
}

fn remove(caller: Staff<Text>, request: Request, id: Code) -> Response {
  database.write(request, caller, (state, _) => {
    if not state.promotions.has(id) { fail error.not_found() }
    state.promotions.remove(id)
    http.empty(204)
  })
}
