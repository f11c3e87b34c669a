// Refuses a query that has a name which its route doesn't take. The library would ignore the name,
// so a misspelled period would get the totals of all time.
import error
import url
import server/http
import ./access { Identity }

const period: List<Text> = ["from", "to"]
const paging: List<Text> = ["after", "limit"]

// These are the fields of each handler's `http.Query` inputs. A route that writes takes none.
fn names_read_by(pattern: Str) -> List<Text> {
  match pattern {
    "/statement" | "/accounts/:id/statement" | "/payouts" | "/pool" => period
    "/accounts" | "/agreements" | "/places" | "/pay-runs" | "/payslips" => paging
    "/assignments/:id/history" | "/supplies/:id/history" => paging
    "/assignments" => period + paging + ["worker_id", "place_id"]
    "/supplies" => period + paging + ["stand_id"]
    "/assignments/:id/preview" => ["starts_at", "ends_at"]
    "/pay-runs/preview" => ["through"]
    else => []
  }
}

// The library's usual order, with one more check. A health check doesn't come through it.
pub data KnownNamesOnly {}

pub KnownNamesOnly is http.Order<Identity> {
  fn answer(
    self,
    edit arrived: http.Arrived<Identity>,
    steps: http.OrderSteps<Identity>,
  ) -> http.Response {
    arrived.require_path()
    route = arrived.require_route()
    arrived.require_caller()

    known = if route.writes { [] } else { names_read_by(arrived.pattern(route)) }
    check_names(arrived.request().target(), known)
    arrived.run(steps, route)
  }
}

fn check_names(target: Str, known: [Text]) {
  query = target.cut('?').1 else return
  unknown = url.parse_query(query).map(param => param.name).filter(name => not known.has(name))
  if not unknown.is_empty() {
    fail error.with_field(
      error.bad_request("this route takes no such name in its query"),
      unknown.join(", "),
    )
  }
}
