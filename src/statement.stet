// Writes a settlement for people to read.
import unicode { Align }
import ./bill { Bill, Line }
import ./diagnosis { Reason }
import ./jobs { SupplierClaim }
import ./parts { Fate, PartDecision }
import ./pending { OpenFault, WaitingWork }
import ./repairs { Settlement }
import ./split { Split }
import ./terms { Days }
import ./warranties { Warranty }

pub fn statement(settlement: Settlement) -> Text {
  sections = [
    heading(settlement),
    bill_section(settlement.bill),
    parts_section(settlement.parts),
    claims_section(settlement.supplier_claims),
    warranty_section(settlement.warranties),
    faults_section(settlement.open_faults),
    waiting_section(settlement.waiting),
    split_section(settlement.split),
  ]
  sections.filter(text => not text.is_empty()).join("\n")
}

fn heading(settlement: Settlement) -> Text {
  job = settlement.record
  verdicts = settlement.verdicts.map(verdict => verdict.name.replace("_", " ")).join(", ")
  outcome = if verdicts.is_empty() { "no fault found" } else { verdicts }
  unicode.format_table([["Job {job.id} on {job.device}, {job.date}: {outcome}"]], [])
}

// A section with no rows is left out.
fn section(titles: [Text], rows: [List<Text>], alignments: [Align]) -> Text {
  if rows.is_empty() { return "" }

  unicode.format_table([titles] + rows, alignments)
}

fn bill_section(bill: Bill) -> Text {
  var rows = bill.lines.map(line => line_row(line))
  for credit in bill.credits {
    reason = "credit: not needed in job {credit.charge.job}"
    rows.push([credit.charge.part, reason, "", amount(-credit.cents)])
  }

  if bill.discount_cents > 0 {
    rows.push(["Discount", "", "", amount(-bill.discount_cents)])
  }

  rows.push([
    if bill.due_cents < 0 { "Refund" } else { "Due" },
    "",
    "",
    amount(bill.due_cents.abs()),
  ])
  section(["BILL", "", "price", "billed"], rows, [:left, :left, :right, :right])
}

fn line_row(line: Line) -> List<Text> {
  reason = explain_reason(line.reason)
  if not line.is_repaired { return [line.part, "{reason}; not repaired"] }

  is_reduced = line.verdict != :warranty and line.billed_cents < line.price_cents
  note = if is_reduced { "; less the supplier's credit" } else { "" }
  [line.part, "{reason}{note}", amount(line.price_cents), amount(line.billed_cents)]
}

table explain_reason(reason: Reason) -> Str {
  :covered     => "under warranty"
  :postponed   => "reported under warranty"
  :shop_caused => "caused by the shop's work"
  :missed      => "missed by an earlier diagnosis"
  :damage      => "new damage"
  :old_damage  => "damage reported earlier"
  :advised     => "reported earlier"
  :not_covered => "not under warranty"
}

fn parts_section(parts: [PartDecision]) -> Text {
  rows: List<List<Text>> =
    parts.map(decision => [decision.part, decision.fitted.job, explain_fate(decision.fate)])
  section(["FITTED PARTS", "from job"], rows, [])
}

table explain_fate(fate: Fate) -> Str {
  :claimed   => "claim it as defective"
  :scrapped  => "scrap it"
  :returned  => "take it out and send it back"
  :restocked => "take it out and restock it"
  :left_in   => "leave it in"
}

fn claims_section(claims: [SupplierClaim]) -> Text {
  rows: List<List<Text>> = claims.map(claimed => {
    [
      claimed.supplier,
      "{claimed.part} of job {claimed.fitted_in}",
      claimed.ground.name,
      amount(claimed.cents),
    ]
  })

  section(["SUPPLIER CLAIMS"], rows, [:left, :left, :left, :right])
}

fn warranty_section(warranties: [Warranty]) -> Text {
  rows: List<List<Text>> = warranties.map(warranty => {
    until = if warranty.covered_until is some(last_day) { ", to {last_day}" } else { "" }
    note = if warranty.is_suspended { ", suspended" } else { "" }
    [warranty.part, "{days(warranty.days_left)}{until}{note}", days(warranty.supplier_days_left)]
  })

  section(["WARRANTY LEFT", "shop's", "supplier's"], rows, [])
}

fn faults_section(faults: [OpenFault]) -> Text {
  rows: List<List<Text>> =
    faults.map(fault => [fault.part, fault.cause.name, fault.job, "{fault.date}"])
  section(["OPEN FAULTS", "cause", "from job", "date"], rows, [])
}

fn waiting_section(waiting: [WaitingWork]) -> Text {
  rows: List<List<Text>> = waiting.map(work => [work.part, work.job, "{work.date}"])
  section(["WAITING WARRANTY WORK", "from job", "date"], rows, [])
}

fn split_section(split: Split) -> Text {
  rows: List<List<Text>> = [
    ["customer", amount(split.customer_cents)],
    ["suppliers", amount(split.supplier_cents)],
    ["shop", amount(split.shop_cents)],
  ]
  section(["JOB'S VALUE", amount(split.value_cents)], rows, [:left, :right])
}

fn days(left: Days?) -> Text {
  match left {
    none => "none"
    some(0) => "last day"
    some(count) => count.with_noun("day", "days")
  }
}

fn amount(cents: Int) -> Text {
  sign = if cents < 0 { "-" } else { "" }
  "{sign}{(cents / 100).abs().with_commas()}.{(cents % 100).abs().zero_pad(2)}"
}
