import ./credits { credit_for }
import ./jobs { NewPart, Repair }
import ./samples { Part, cheaper_battery, comeback, job, replaced, shop_terms, sold }
import ./visit { Fix }

fn fitted_on_day_0(part: Part, supplier: Str, cost_cents: Cents) -> History {
  repair = Repair { ..sold(part), fitted: NewPart { supplier, cost_cents } }
  History.of(shop_terms(), [job("J1", 0, [repair])], "phone")
}

fn describe(decision: PartDecision?) -> Text {
  decision.map(decided => "{decided.fate.name} {decided.claim_cents}") else "none"
}

fn faulty(on: Int, finding: Finding) -> Text {
  history = fitted_on_day_0(:battery, "acme", 2000)
  describe(decide_faulty(shop_terms(), history, comeback("J2", on, [finding]), finding))
}

fn unneeded(part: Part, supplier: Str, cost_cents: Cents, on: Int, removable: [Text]) -> Text {
  history = fitted_on_day_0(part, supplier, cost_cents)
  visit = Visit { ..comeback("J2", on, []), removable }
  charge = history.charges[0]
  mistake = Mistake { charge, credit: credit_for(history, charge, before: []) }
  describe(decide_unneeded(shop_terms(), history, visit, mistake))
}

test "a defective part is claimed, with labor, up to the last day of its supplier's warranty" {
  expect faulty(365, cheaper_battery()) == "claimed 2500"
  expect faulty(366, cheaper_battery()) == "scrapped 0"
}

test "a supplier doesn't pay for damage or for the shop's workmanship" {
  expect faulty(1, replaced(:battery, each(:damage, :workmanship))) == "scrapped 0"
}

test "nothing is claimed for a part that stays in, or that the shop didn't fit" {
  fix: Fix? = each(none, Fix { price_cents: 900 })
  expect faulty(1, Finding { part: "battery", cause: :defect, fix }) == "none"
  expect faulty(1, replaced(:port, :defect)) == "none"
}

test "an unneeded part goes back to its supplier if it can, and otherwise on the shelf" {
  expect unneeded(:port, "acme", 2000, 30, ["port"]) == "returned 1700"
  expect unneeded(:port, "acme", 2000, 31, ["port"]) == "restocked 0"
  expect unneeded(:port, "acme", 300, 1, ["port"]) == "restocked 0"
  expect unneeded(:port, "bazaar", 2000, 0, ["port"]) == "restocked 0"
}

test "an unneeded part stays in unless it's both reusable and removable" {
  expect unneeded(:port, "acme", 2000, 1, []) == "left_in 0"
  expect unneeded(:battery, "acme", 2000, 1, ["battery"]) == "left_in 0"
}
