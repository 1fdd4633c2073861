// The routes for the chain's stores.
import json { Json }
import server/http { Request, Response, Staff }
import server/verbs { Verbs }
import ./codes { Code }
import ./state { database, Shop }

pub fn add_routes(edit router: http.Router<Text>) { router.write("PUT /stores/:store", save) }

data ShopForm is Json { region: Code }
data ShopReply is Json { store: Text, region: Text }

fn save(caller: Staff<Text>, request: Request, store: Code, form: ShopForm) -> Response {
  database.write(request, caller, (state, _) => {
    state.shops.put(store, Shop { region: form.region })
    http.json_of(200, ShopReply { store, region: form.region })
  })
}
