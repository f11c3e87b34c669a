// Reports take turns, since each holds one of the database's connections for as long as it runs.
import error
import server/db { Tx }
import server/marks
import server/slots

// Each kind of report has its own queue, so a crowd that's waiting for one doesn't hold up the
// others. Together they leave half of the database's 16 connections for registers and supervisors.
pub table Queue | at_once: Int {
  statements    | 4
  pool          | 2
  managers      | 2
}

// Runs a report on the data as it is at one moment, once it's the caller's turn.
pub fn run<R>(queue: Queue, report: marks.Snapshot<Tx, R, error.Error>) -> R {
  slots.run_when_free(
    queue.name,
    () => queue.at_once,
    30s,
    max_per_tenant: 1,
    () => db.snapshot(report),
  ) else fail error.unavailable("too many reports are waiting")
}
