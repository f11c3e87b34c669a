import keys
import server/scenarios
import ./payroll { pay, with_first_match }
import ./samples { december }
import ./scene

with scenarios, Keys, keys.KeyChecks = scene.fake_keys()

test "a payslip has its person's line and its run's times, and nothing else" {
  with_first_match(stadium => {
    _ = pay(december(6))
    payroll.correct_bos_start()
    _ = pay(december(7))

    first = stadium.bo.client.get("/payslips?limit=1")
    expect first.json_at("items")
      == `[{"pay_run_id":1,"from":null,"through":"2026-12-06T00:00:00.000Z",`
        + `"worker_id":3,"name":"Bo","new_cents":500,"adjustment_cents":0,`
        + `"overpaid_before_cents":0,"pay_cents":500,"overpaid_after_cents":0}]`
    expect stadium.bo.client.get("/payslips?after={first.text_at("next")}").json_at("items")
      == `[{"pay_run_id":2,"from":"2026-12-06T00:00:00.000Z","through":"2026-12-07T00:00:00.000Z",`
        + `"worker_id":3,"name":"Bo","new_cents":0,"adjustment_cents":-500,`
        + `"overpaid_before_cents":0,"pay_cents":0,"overpaid_after_cents":500}]`

    for other in [stadium.cy.client, scene.hire("Sue", :supervisor).client, scene.admin()] {
      expect other.get("/payslips").json_at("items") == "[]"
    }
  })
}
