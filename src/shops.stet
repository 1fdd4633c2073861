// The routes for the chain's stores.
import json { Json }
import server/http { Request, Response, SignedIn, Staff }
import server/verbs { Verbs }
import ./access
import ./codes { Code }
import ./state { database, Shop }

pub fn add_routes(edit router: http.Router<Text>) {
  router.read("GET /stores", list)
  router.write("PUT /stores/:store", save)
}

data ShopForm is Json { region: Code }
data ShopReply is Json { store: Text, region: Text }
data ShopsReply is Json { stores: List<ShopReply> }

fn list(caller: SignedIn<Text>, request: Request) -> ShopsReply {
  database.read(request, state => {
    viewer = access.viewer_for(state, caller)
    visible = state.shops.all().to_list().filter(((store, _)) => viewer.may_see(store))
    ShopsReply { stores: visible.map(((store, shop)) => ShopReply { store, region: shop.region }) }
  })
}

fn save(caller: Staff<Text>, request: Request, store: Code, form: ShopForm) -> Response {
  database.write(request, caller, (state, _) => {
    state.shops.put(store, Shop { region: form.region })
    http.json_of(200, ShopReply { store, region: form.region })
  })
}
