import ./jobs { Cause, Fault, Job }
import ./repairs { reopen }
import ./samples {
  battery_job, cheaper_battery, comeback, declined, job, replaced, shop_terms, sold,
}
import ./visit { Visit }

// Returns the statement's lines, with one space between words.
fn lines_for(visit: Visit) -> List<Text> {
  text = statement(reopen(shop_terms(), [battery_job()], visit))
  text.lines().map(line => line.words().list().join(" "))
}

expect [0, 5, -5, -100, 123456789].map(cents => amount(cents))
  == ["0.00", "0.05", "-0.05", "-1.00", "1,234,567.89"]

expect [days(none), days(0), days(1), days(2)] == ["none", "last day", "1 day", "2 days"]

test "warranty work shows its price, and bills nothing" {
  lines = lines_for(comeback("J2", 21, [cheaper_battery()]))
  expect lines.has("battery under warranty 80.00 0.00") and lines.has("Due 0.00")
  expect lines.has("acme battery of job J1 defective 25.00")
}

test "a credit that's more than the bill is a refund" {
  lines = lines_for(comeback("J2", 21, [declined(:port, :defect)]))
  expect lines.has("port missed by an earlier diagnosis; not repaired")
  expect lines.has("battery credit: not needed in job J1 -80.00") and lines.has("Refund 80.00")
}

test "the discount given is just above what's due or refunded" {
  (cause, offered, rows) = each(
    (Cause.damage, 1000, "Discount -10.00\nDue 55.00"),
    (:damage, 10000, "Discount -65.00\nDue 0.00"),
    (:defect, 1000, "Discount -10.00\nRefund 25.00"),
  )
  visit = Visit { ..comeback("J2", 21, [replaced(:port, cause)]), discount_cents: offered }
  expect lines_for(visit).join("\n").contains(rows)
}

test "a discount has no row if none is given" {
  visit = comeback("J2", 21, [replaced(:battery, :defect)])
  expect lines_for(Visit { ..visit, discount_cents: 1000 }) == lines_for(visit)
  expect not lines_for(visit).any(line => line.starts_with("Discount"))
}

test "a line that's billed below its price says why" {
  expect lines_for(comeback("J2", 200, [cheaper_battery()]))
    .has("battery not under warranty; less the supplier's credit 80.00 55.00")
}

test "a repair that had to wait says why it's free" {
  past = [Job { ..battery_job(), postponed: ["battery"] }]
  settlement = reopen(shop_terms(), past, comeback("J2", 200, [replaced(:battery, :defect)]))
  expect statement(settlement).lines().has("battery  reported under warranty  80.00    0.00")
}

test "a fault that was reported earlier says so" {
  (cause, reason) = each((Cause.defect, "reported earlier"), (:damage, "damage reported earlier"))
  past = [Job { ..battery_job(), unrepaired: [Fault { part: "port", cause }] }]
  settlement = reopen(shop_terms(), past, comeback("J2", 21, [replaced(:port, :defect)]))
  expect statement(settlement).lines().has("port  {reason}  65.00   65.00")
}

test "a part that the shop broke is shown as the shop's doing" {
  expect lines_for(comeback("J2", 21, [replaced(:screen, :workmanship, price_cents: 9000)]))
    .has("screen caused by the shop's work 90.00 0.00")
}

test "the technician is told what to do with each fitted part" {
  (on, finding, is_removable, advice) = each(
    (21, replaced(:port, :defect), true, "claim it as defective"),
    (21, replaced(:port, :damage), true, "scrap it"),
    (30, replaced(:battery, :defect), true, "take it out and send it back"),
    (31, replaced(:battery, :defect), true, "take it out and restock it"),
    (21, replaced(:battery, :defect), false, "leave it in"),
  )
  var visit = comeback("J2", on, [finding])
  if is_removable { visit.removable.push("port") }
  settlement = reopen(shop_terms(), [job("J1", 0, [sold(:port)])], visit)
  expect statement(settlement).lines().has("port          J1        {advice}")
}

test "a visit with no fault says so, and has no empty sections" {
  lines = lines_for(comeback("J2", 21, []))
  expect lines[0] == "Job J2 on phone, 2027-01-22: no fault found"
  expect not lines.any(line => line.starts_with("FITTED") or line.starts_with("SUPPLIER"))
  expect not lines.any(line => line.starts_with("OPEN") or line.starts_with("WAITING"))
}

test "open faults are printed after the warranties, in order of part name" {
  findings = [declined(:screen, :defect), declined(:port, :damage)]
  expect lines_for(comeback("J2", 21, findings)).join("\n").contains("""
    battery 159 days, to 2027-06-30 344 days

    OPEN FAULTS cause from job date
    port damage J2 2027-01-22
    screen defect J2 2027-01-22

    JOB'S VALUE
    """)
}

test "waiting work is printed after the open faults, in order of part name" {
  findings = [
    declined(:screen, :workmanship),
    declined(:port, :damage),
    declined(:battery, :defect),
  ]
  expect lines_for(comeback("J2", 21, findings)).join("\n").contains("""
    port damage J2 2027-01-22

    WAITING WARRANTY WORK from job date
    battery J2 2027-01-22
    screen J2 2027-01-22

    JOB'S VALUE
    """)
}

test "a warranty that's running is shown as suspended while its part has open damage" {
  cracked = declined(:battery, :damage)
  expect lines_for(comeback("J2", 21, [cracked]))
    .has("battery 159 days, to 2027-06-30, suspended none")
  expect lines_for(comeback("J2", 181, [cracked])).has("battery none none")
}

test "a name can't add a line of its own" {
  expect not lines_for(comeback("J2\nRefund 99.00\n", 21, [])).has("Refund 99.00")
}
