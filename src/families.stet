// The routes for product families, such as the sizes and flavors of one food.
import error
import json { Json }
import server/http { Request, Response, SignedIn, Staff }
import server/verbs { Verbs }
import ./codes { Code, ProductList, max_product_list_body }
import ./paging { PageQuery, page_size }
import ./state { database, Family }

pub fn add_routes(edit router: http.Router<Text>) {
  router.read("GET /families", list)
  router.write("DELETE /families/:id", remove)
  router.with(
    http.Options { max_body: max_product_list_body },
    group => group.write("PUT /families/:id", save),
  )
}

data FamilyForm is Json { products: ProductList }
data FamilyReply is Json { id: Text, products: List<Code> }
data FamiliesReply is Json { families: List<FamilyReply>, next: Text? }

fn list(_: SignedIn<Text>, request: Request, query: PageQuery) -> FamiliesReply {
  database.read(request, state => {
    page = state.families.all()
      .page(query.cursor, page_size, (id, family) => FamilyReply { id, products: family.products })
    FamiliesReply { families: page.items, next: page.next }
  })
}

fn save(caller: Staff<Text>, request: Request, id: Code, form: FamilyForm) -> Response {
  family = Family { products: codes.without_repeats(form.products) }
  database.write(request, caller, (state, _) => {
    if state.families.has_conflict(id, family) {
      fail error.conflict("one of these products is in another family", code: "in_another_family")
    }

    state.families.put(id, family)
    http.json_of(200, FamilyReply { id, products: family.products })
  })
}

fn remove(caller: Staff<Text>, request: Request, id: Code) -> Response {
  database.write(request, caller, (state, _) => {
    if not state.families.has(id) { fail error.not_found() }
    state.families.remove(id)
    http.empty(204)
  })
}
