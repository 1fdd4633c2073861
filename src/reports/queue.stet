// Mining takes a core and much memory, so reports queue for it and leave room for the registers.
import error
import server/http { Request, SignedIn }
import server/slots
import ../access
import ../state { database, State }

// Each person is a tenant, and gets one turn at a time, so that they can't hold up everyone else.
pub fn read_in_turn<R: Copy + Owned>(
  request: Request,
  caller: SignedIn<Text>,
  work: pure fn(State) -> R fails error.Error,
) -> R {
  made = slots.run_when_free("reports", () => 2, 60s, max_per_tenant: 1, () => {
    access.check_still_signed_in(database.members(), caller)
    database.read(request, work)
  })

  made else fail error.new(429, "too many reports are waiting", code: "busy")
}
