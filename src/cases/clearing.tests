// Rules 10 and 13. Clearing a part closes its open fault, or else ends its waiting work.
import ../jobs { Repair }
import ../samples {
  Shop, cover, credits, date, declined, fates, lines, open_faults, replaced, waiting_work,
}
import ../visit { Visit }

fn clearing_port(visit: Visit) -> Visit { Visit { ..visit, cleared: ["port"] } }

test "a visit can only clear a known part that has an open fault, once" {
  shop = Shop.after_declined_battery()
  visit = shop.visit("2027-01-25", [replaced(:battery, :defect)])
  expect shop.quote(Visit { ..visit, cleared: ["port"] }) fails :nothing_open("J2", "port")
  expect shop.quote(Visit { ..visit, cleared: ["prot"] }) fails :unknown_part("prot")
  expect shop.quote(Visit { ..visit, cleared: ["battery", "battery"] }) fails :repeated_part(
    "J2",
    "battery",
  )
}

test "a cleared fault stays closed, unless the same visit reports it anew" {
  var shop = Shop.after_first([declined(:battery, each(:defect, :damage))])
  clearing = Visit { ..shop.visit("2027-01-25", []), cleared: ["battery"] }
  anew = shop.quote(Visit { ..clearing, findings: [declined(:battery, :defect)] })
  expect open_faults(anew) == ["battery defect J2 2027-01-25"]

  expect shop.settle(clearing).record.cleared == ["battery"]
  expect shop.quote(shop.visit("2027-02-01", [])).open_faults.is_empty()
}

test "a wait that's cleared is over before the visit is judged" {
  shop = Shop.with_waiting_port("2027-01-10", :defect)
  last = shop.quote(clearing_port(shop.offer_to_remove("2027-01-25", :port)))
  expect lines(last) == ["battery missed 8000"] and credits(last) == ["J1 port 6500"]
  expect fates(last) == ["J1 port returned"]
    and last.bill.due_cents == 1500
    and waiting_work(last) == []

  late = shop.visit("2027-09-20", [replaced(:port, :defect)])
  expect lines(shop.quote(clearing_port(late))) == ["port not_covered 4500"]
}

test "a defect whose wait is cleared no longer counts as reported" {
  shop = Shop.with_waiting_battery()
  last = shop.quote(Visit { ..shop.visit_with_bad_battery("2027-01-25"), cleared: ["battery"] })
  expect lines(last) == ["battery covered 0"] and credits(last) == ["J2 port 6500"]
}

test "a visit that clears a wait can report the fault anew, which waits only if it's covered" {
  shop = Shop.with_waiting_port("2027-01-10", :defect)
  covered = shop.quote(clearing_port(shop.visit("2027-04-04", [declined(:port, :defect)])))
  expect waiting_work(covered) == ["port J3 2027-04-04"] and open_faults(covered) == []

  late = shop.quote(clearing_port(shop.visit("2027-04-05", [declined(:port, :defect)])))
  expect waiting_work(late) == [] and open_faults(late) == ["port defect J3 2027-04-05"]
}

test "clearing a part closes its open fault, then ends its wait, and is then refused" {
  var shop = Shop.with_waiting_port("2027-01-10", :defect)
  both = shop.settle(shop.visit("2027-01-15", [declined(:port, :damage)]))
  expect open_faults(both) == ["port damage J3 2027-01-15"]
  expect waiting_work(both) == ["port J2 2027-01-10"]

  once = shop.settle(clearing_port(shop.visit("2027-01-20", [])))
  expect open_faults(once) == [] and waiting_work(once) == ["port J2 2027-01-10"]

  twice = shop.settle(clearing_port(shop.visit("2027-01-25", [])))
  expect waiting_work(twice) == [] and cover(twice, :port) == date("2027-04-04")
  expect shop.quote(clearing_port(shop.visit("2027-02-01", []))) fails :nothing_open("J6", "port")
}

test "a port whose damage is cleared stays in while its repair is still waiting" {
  var shop = Shop.with_waiting_port("2027-01-10", :defect)
  _ = shop.report("2027-01-15", :port, :damage)
  last = shop.quote(clearing_port(shop.offer_to_remove("2027-01-25", :port)))
  expect credits(last) == [] and fates(last) == [] and waiting_work(last) == ["port J2 2027-01-10"]
}

test "a past clearing ends the wait instead, if labor that's entered late closed the fault first" {
  var shop = Shop.with_waiting_port("2027-01-10", :defect)
  _ = shop.settle(shop.visit("2027-01-15", [declined(:port, :damage)]))
  _ = shop.settle(clearing_port(shop.visit("2027-01-20", [])))
  expect waiting_work(shop.quote(shop.visit("2027-01-25", []))) == ["port J2 2027-01-10"]

  labor = Repair { part: "port", symptoms: [], paid_cents: 900, is_needed: true }
  shop.enter_by_hand("2027-01-18", labor)
  last = shop.settle(shop.visit("2027-01-25", []))
  expect open_faults(last) == []
    and waiting_work(last) == []
    and cover(last, :port) == date("2027-04-18")
}
