// Managers check and make pay runs, which record what each person has been paid.
import error
import server/http
import server/verbs { Verbs }
import ./access { Identity, Manager }
import ./api { Time }
import ./books
import ./drafts { Draft }

pub fn add_routes(edit router: http.Router<Identity>) {
  router.read("GET /pay-runs/preview", show_preview)
}

data Proposal is http.Query { through: Time }

fn show_preview(manager: Manager, proposal: Proposal) -> Draft {
  draft(manager, proposal.through) else fail already_paid()
}

fn draft(manager: Manager, through: Moment) -> Draft? {
  if through > Clock.now() { fail error.bad_request("through can't be in the future") }
  books.run_report(:managers, tx => drafts.work_out(edit tx, manager, through))
}

fn already_paid() -> error.Error {
  error.conflict("a run has already paid through that time", code: "already_paid")
}
