// Who may do what. Handlers don't test the caller themselves.
import error
import json { Json }
import server/account { Password }
import server/api_keys
import server/http
import server/members { Members }
import server/rules
import server/saved_state { Tx }
import ./codes { Code }
import ./state { database, Role, Shop, State }

// Head office is the server library's staff, so its routes take a `Staff` caller.
pub const head_office_role = 1

// Adding or removing a person or a register's key outlasts the session that did it. So once a
// session is this old, those need its owner's password too.
pub const password_grace = 10m

// This may hash the password, so its route has to be under `members.slow`.
pub fn confirm_owner(request: http.Request, caller: http.Staff<Text>, password: Password?) {
  members.confirm_caller(request, http.caller_of_staff(caller), password, database, password_grace)
}

// The body of a removal, which may be left out.
pub data Removal is Json { your_password: Password? }

pub fn password_in(body: http.Body, removal: http.Later<Removal>) -> Password? {
  if body.bytes.is_empty() { none } else { removal.read().your_password }
}

pub fn role_of(state: State, member_id: Str, library_role: Int) -> Role? {
  if library_role >= head_office_role { :head_office } else { state.roles.get(member_id) }
}

// A caller is identified as their request arrives, so call this after a wait and before a read.
pub fn check_still_signed_in(everyone: Members, caller: http.SignedIn<Text>) {
  if not everyone.list_sessions(rules.caller(caller)).any(session => session.is_current) {
    fail error.new(401, "this session has ended")
  }
}

// A person who is signed in. Only this module can make one.
pub check Viewer { role: Role }

pub fn viewer_for(state: State, caller: http.SignedIn<Text>) -> Viewer {
  claim if succeeds and caller.role < head_office_role { state.roles.row(caller.id) == result.role }
  claim succeeds == (caller.role >= head_office_role or state.roles.row(caller.id) is not none)
  claim if caller.role >= head_office_role { succeeds and result.role is :head_office }

  Viewer { role: role_of(state, caller.id, caller.role) else fail error.forbidden() }
}

pub fn Viewer.may_see(self, shop: Str) -> Bool {
  match @role {
    :head_office | :buyer => true
    :manager(own) => own == shop
  }
}

// Permission to read one store's receipts.
pub check ShopAccess { pub readonly shop: Text }

// Another manager's store gets 404, as if it didn't exist.
pub fn Viewer.open_shop(self, state: State, shop: Str) -> ShopAccess {
  // A manager can open their own store and no other.
  claim if succeeds and @role is :manager(own) { result.shop == own }

  // Nobody is refused a store that they may see, or given another in its place.
  claim if succeeds { result.shop == shop }
  claim succeeds
    == (state.shops.row(shop) is not none and if @role is :manager(own) { own == shop })

  if not (@may_see(shop) and state.shops.has(shop)) { fail error.not_found() }
  ShopAccess { shop }
}

pub type RegionAccess { pub readonly name: Text, pub readonly shops: List<ShopAccess> }

// It has each store that's in the region now, once, and no other.
pub spec fn RegionAccess.is_whole(self, state: State) -> Bool {
  @shops.all_distinct(permit => permit.shop) and every code: Text {
    (any permit in @shops { permit.shop == code })
      == (state.shops.row(code) is some(shop) and shop.region == @name)
  }
}

pub spec fn is_region(state: State, name: Text) -> Bool {
  any (_, shop) in state.shops.entries() { shop.region == name }
}

// The regions that are `wanted`, or all of them if none is, in order of name. Managers are refused.
pub fn Viewer.open_regions(self, state: State, wanted: [Code]) -> List<RegionAccess> {
  claim succeeds == (@role is not :manager(_) and every name in wanted { is_region(state, name) })
  claim if succeeds {
    every region in result { region.is_whole(state) }
  }

  claim if succeeds { result.all_distinct(region => region.name) }
  claim if succeeds {
    every name: Code {
      (any region in result { region.name == name })
        == (is_region(state, name) and (wanted.is_empty() or wanted.has(name)))
    }
  }

  if @role is :manager(_) { fail error.forbidden() }

  shops = state.shops.all().to_list()
  known = region_names(shops)
  if not wanted.all(name => known.has(name)) {
    fail error.with_field(error.bad_request("no store is in that region"), "region")
  }

  chosen = known.filter(name => wanted.is_empty() or wanted.has(name))
  prove shops.all_distinct(((code, _)) => code)
  prove chosen.all_distinct(name => name)
  chosen.map(name => open_region(shops, name))
}

fn region_names(shops: [(Text, Shop)]) -> List<Code> {
  claim result.all_distinct(name => name)
  claim every name: Code {
    result.has(name) == any (_, shop) in shops { shop.region == name }
  }

  codes.without_repeats(shops.map(((_, shop)) => shop.region)).sorted()
}

fn open_region(shops: [(Text, Shop)], name: Str) -> RegionAccess {
  claim result.name == name
  claim if shops.all_distinct(((code, _)) => code) {
    result.shops.all_distinct(permit => permit.shop)
  }

  claim every permit in result.shops {
    any (code, shop) in shops { code == permit.shop and shop.region == name }
  }

  claim every (code, shop) in shops {
    if shop.region == name {
      any permit in result.shops { permit.shop == code }
    }
  }

  own = shops.filter(((_, shop)) => shop.region == name)
  RegionAccess { name, shops: own.map(((code, _)) => ShopAccess { shop: code }) }
}

// Shows that the caller is one of this store's registers.
pub check AtRegister { pub readonly shop: Text }

pub fn register_for(tx: Tx, caller: http.SignedIn<Text>) -> AtRegister {
  AtRegister { shop: api_keys.team_of(tx.members, caller) else fail error.forbidden() }
}
