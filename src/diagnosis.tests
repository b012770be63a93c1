import ./credits { find_mistakes }
import ./jobs { Job }
import ./samples { Part, battery_job, comeback, job, replaced, shop_terms, sold }

// Returns each finding's reason, and then the parts that were repaired by mistake.
fn diagnose(past: [Job], visit: Visit) -> Text {
  terms = shop_terms()
  history = History.of(terms, past, visit.device)
  mistakes = find_mistakes(terms, history, visit)
  reasons = visit.findings.map(finding => classify(terms, history, visit, mistakes, finding).name)
  parts = mistakes.map(mistake => mistake.charge.id.part)
  "{reasons.join(" ")} / {parts.join(" ")}".trim_suffix(" / ")
}

fn after_battery(visit: Visit) -> Text { diagnose([battery_job()], visit) }

test "a repaired part that fails is covered until its warranty ends, whatever the symptom" {
  battery = replaced(:battery, each(:defect, :workmanship))
  expect after_battery(comeback("J2", 180, [battery])) == "covered"
  expect after_battery(Visit { ..comeback("J2", 21, [battery]), symptoms: ["drains"] }) == "covered"
  expect after_battery(comeback("J2", 181, [battery])) == "not_covered"
}

test "the same symptom from another part is a mistaken diagnosis, while the warranty runs" {
  port = replaced(:port, :defect)
  expect after_battery(comeback("J2", each(0, 21, 180), [port])) == "missed / battery"
  expect after_battery(comeback("J2", 181, [port])) == "not_covered"
}

test "damage is a new fault, even in a covered part or with the same symptom" {
  part = each(Part.battery, :port, :screen)
  expect after_battery(comeback("J2", 21, [replaced(part, :damage)])) == "damage"
}

test "a part that can't cause the old symptom, or a new symptom, is a new fault" {
  expect after_battery(comeback("J2", 21, [replaced(:screen, :defect, price_cents: 9000)]))
    == "not_covered"

  chip = comeback("J2", 21, [replaced(:power_chip, :defect, price_cents: 9000)])
  expect after_battery(Visit { ..chip, symptoms: ["no_picture"] }) == "not_covered"
}

test "a repair that was needed isn't a mistake" {
  visit = comeback("J2", 21, [replaced(:port, :defect)])
  expect after_battery(Visit { ..visit, needed: ["battery"] }) == "not_covered"

  swollen = Repair { ..sold(:battery), is_needed: true }
  expect diagnose([job("J1", 0, [swollen])], visit) == "not_covered"
}

test "a second fault beside a failed repair is a new one" {
  findings = [replaced(:battery, :defect), replaced(:port, :defect)]
  expect after_battery(comeback("J2", 21, findings)) == "covered not_covered"
}

test "the shop answers for another part that it broke, while any warranty runs" {
  screen = replaced(:screen, :workmanship, price_cents: 9000)
  expect after_battery(comeback("J2", 180, [screen])) == "shop_caused"
  expect after_battery(comeback("J2", 181, [screen])) == "not_covered"
}

test "two parts sold for one symptom are both mistakes only if a third was at fault" {
  both = job("J1", 0, [sold(:battery), sold(:port)])
  expect diagnose([both], comeback("J2", 21, [replaced(:power_chip, :defect, price_cents: 9000)]))
    == "missed / battery port"
  expect diagnose([both], comeback("J2", 21, [replaced(:port, :defect)])) == "covered"
  expect diagnose([both], comeback("J2", 91, [replaced(:port, :defect)])) == "not_covered"
}

test "a repair is a mistake if an older, covered part was at fault, even within one day" {
  port_job = job("J0", 0, [sold(:port)])
  visit = comeback("J2", 21, [replaced(:port, :defect)])
  expect diagnose([port_job, battery_job()], visit) == "covered / battery"
  expect diagnose([battery_job(), port_job], visit) == "covered"
}
