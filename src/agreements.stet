// Managers record the agreed weight of each role. An agreement is never edited, only replaced.
import json { Json }
import sql { Row }
import server/db { Page, Tx }
import server/http { Created }
import server/row
import server/verbs { Verbs }
import ./access { Identity, Worker, WritingManager }
import ./api { Paging, Time }
import ./ids { AccountId }
import ./records { Weights }

pub fn add_routes(edit router: http.Router<Identity>) {
  router.read("GET /agreements", list_agreements)
  router.change("POST /agreements", add_agreement)
}

data SignedAgreement is Json, Row {
  id: Int,
  starts_at: Moment,
  weights: Weights,
  recorded_by: AccountId,
  recorded_at: Moment,
}

fn list_agreements(_: Worker, paging: Paging) -> Page<SignedAgreement> {
  db.page<SignedAgreement>(access.agreements(), "id", paging.page())
}

data NewAgreement is Json { starts_at: Time, weights: Weights }

fn add_agreement(
  manager: WritingManager,
  edit tx: Tx,
  new: NewAgreement,
) -> Created<SignedAgreement> {
  Weights { cashier, runner, cook, prep } = new.weights
  recorded_by = manager.caller.id.account
  Created(row.required(tx.execute_one<SignedAgreement>("""
    insert into {access.agreements_to_manage(manager)}
      (starts_at, cashier, runner, cook, prep, recorded_by)
    values ({new.starts_at}, {cashier}, {runner}, {cook}, {prep}, {recorded_by}) returning *
    """)))
}
