import ./samples { battery_job, comeback, replaced, shop_terms }
import ./visit { Finding }

fn check_return(visit: Visit) {
  check_visit(shop_terms(), History.of(shop_terms(), [battery_job()], visit.device), visit)
}

test "a visit that doesn't fit the terms or the history is refused" {
  port = replaced(:port, :defect)
  visit = comeback("J2", 0, [port])
  check_return(visit)
  expect check_return(Visit { ..visit, device: "phoen" }) fails :unknown_device("phoen")
  expect check_return(comeback("J2", -1, [port])) fails :out_of_order("J2", "J1")
  expect check_return(Visit { ..visit, symptoms: ["hums"] }) fails :unknown_symptom("hums")
  expect check_return(comeback("J2", 0, [port, port])) fails :repeated_part("J2", "port")
  expect check_return(comeback("J2", 0, [Finding { ..port, part: "prot" }])) fails :unknown_part(
    "prot"
  )
  expect check_return(Visit { ..visit, needed: ["port"] }) fails :never_repaired("J2", "port")
}
