// Each person's own lines of the pay runs.
import format
import json { Json }
import sql { Row }
import server/db { Page }
import server/http
import server/verbs { Verbs }
import ./access { Identity, Worker }
import ./api { Paging }
import ./settlement { Line }

pub fn add_routes(edit router: http.Router<Identity>) { router.read("GET /payslips", list_own) }

data Payslip { pay_run_id: Int, from: Moment?, through: Moment, line: format.Flat<Line> }
Payslip is Json { writes_null = true }
Payslip is Row { from as "starts_at" }

fn list_own(worker: Worker, paging: Paging) -> Page<Payslip> {
  rows: sql.Rows<Payslip> = """
    select pay_line.*, period.starts_at, period.through
    from {access.own_pay_lines(worker)}
      join {access.pay_periods()} period on period.id = pay_line.pay_run_id
    """

  db.page<Payslip>(rows, "pay_run_id", paging.page())
}
