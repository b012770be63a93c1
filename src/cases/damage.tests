// Rules 3 and 8. Damage that a visit finds, and then damage that's still open from an earlier one.
import ../jobs { Repair }
import ../samples {
  Part, Shop, comeback, cover, credits, date, fates, lines, mended, open_faults, replaced, settle,
  shares, sold,
}
import ../visit { Finding, Fix, Visit }
import ../warranties { Warranty }

// The part was sold because the phone wouldn't charge, and has since been found damaged.
fn Shop.after_cracking(part: Part) -> Shop {
  var shop = Shop.after("2027-01-04", sold(part))
  _ = shop.report("2027-01-18", part, :damage)
  shop
}

fn Shop.after_new_screen() -> Shop {
  var shop = Shop.new()
  first = shop.visit_with_no_picture("2027-01-04", replaced(:screen, :defect))
  _ = shop.settle(Visit { ..first, is_first: true })
  shop
}

// The shop breaks the battery, and it's found damaged before that's put right.
fn Shop.leave_damaged_battery_waiting(edit self) {
  _ = @report("2027-01-10", :battery, :workmanship)
  _ = @report("2027-01-15", :battery, :damage)
}

test "damage is billed beside warranty work" {
  both = comeback("J2", 21, [replaced(:screen, :damage), replaced(:battery, :defect)])
  expect settle(both).verdicts == [:warranty, :new_fault]
  expect settle(both).bill.lines.map(line => line.billed_cents) == [12000, 0]
}

test "a screen that was sold by mistake is credited, though it's cracked and replaced" {
  last = Shop.after("2027-01-04", sold(:screen)).find_bad_battery(replaced(:screen, :damage))
  expect lines(last) == ["battery missed 8000", "screen damage 12000"]
  expect credits(last) == ["J1 screen 12000"] and last.bill.due_cents == 8000
  expect fates(last) == ["J1 screen scrapped"] and cover(last, :screen) == date("2027-04-25")
  expect shares(last) == [32000, 20000, 0, 12000]
}

test "a cracked screen that's credited and not replaced is left in, though it's removable" {
  (fix, labor) = each((none, 0), (some(Fix { price_cents: 900 }), 900))
  cracked = Finding { part: "screen", cause: :damage, fix }
  last = Shop.after("2027-01-04", sold(:screen)).find_bad_battery(cracked)
  expect last.bill.due_cents == labor - 4000 and fates(last) == ["J1 screen left_in"]
  expect last.supplier_claims.is_empty() and last.record.recovered.is_empty()
  expect shares(last) == [20000 + labor, 8000 + labor, 0, 12000]
}

test "damage cancels the credit if it can account for the symptom" {
  broken = Finding { part: "port", cause: :damage }
  last = Shop.after("2027-01-04", sold(:port)).find_bad_battery(broken)
  expect credits(last).is_empty() and last.bill.due_cents == 8000
}

test "a symptom that the damaged part can cause only cancels its credit if it's back" {
  shop = Shop.after("2027-01-04", Repair { ..sold(:screen), symptoms: ["no_charge", "no_picture"] })
  cracked = replaced(:screen, :damage)
  expect credits(shop.find_bad_battery(cracked)).is_empty()

  with_picture = shop.visit("2027-01-25", [replaced(:battery, :defect), cracked])
  expect credits(shop.quote(with_picture)) == ["J1 screen 12000"]
}

test "a screen that was seen cracked is billed in full and scrapped, unless that's cleared" {
  var shop = Shop.after_new_screen()
  _ = shop.report("2027-01-18", :screen, :damage)
  visit = shop.visit_with_no_picture("2027-02-01", replaced(:screen, :defect))
  last = shop.quote(visit)
  expect lines(last) == ["screen old_damage 12000"] and last.bill.due_cents == 12000
  expect last.verdicts == [:new_fault] and fates(last) == ["J1 screen scrapped"]
  expect last.supplier_claims.is_empty() and last.open_faults.is_empty()
  expect cover(last, :screen) == date("2027-05-02") and not last.warranties[0].is_suspended

  cleared = shop.quote(Visit { ..visit, cleared: ["screen"] })
  expect cleared.verdicts == [:warranty] and shares(cleared) == [12000, 0, 6000, 6000]
}

test "a defect in a part with open damage is judged, and recorded, just as damage would be" {
  part = each(Part.port, Part.screen)
  fix = each(none, some(Fix { price_cents: 900 }), replaced(part, :defect).fix)
  shop = Shop.after_cracking(part)
  var defective = shop.offer_to_remove("2027-02-01", part)
  var damaged = shop.offer_to_remove("2027-02-01", part)
  defective.findings.push(Finding { part: part.name, cause: :defect, fix })
  damaged.findings.push(Finding { part: part.name, cause: :damage, fix })
  last = shop.quote(defective)
  expect last == shop.quote(damaged) and last.bill.lines[1].reason == :old_damage
  expect last.open_faults.is_empty() == (fix is not none)
}

test "a defect that's taken as damage shows no mistake, and its repair is never credited" {
  var shop = Shop.after_first([replaced(:port, :defect)])
  _ = shop.report("2027-01-18", :battery, :damage)
  last = shop.settle(shop.visit_with_bad_battery("2027-02-01"))
  expect lines(last) == ["battery old_damage 8000"] and credits(last).is_empty()
  expect credits(shop.quote(shop.visit("2027-02-08", [replaced(:power_chip, :defect)])))
    == ["J1 port 6500"]
}

test "a defect in a part with open damage shows no mistake, even while waiting work keeps it free" {
  var shop = each(Shop.after_declined_battery(), Shop.after_first([replaced(:port, :defect)]))
  shop.leave_damaged_battery_waiting()
  last = shop.settle(shop.visit_with_bad_battery("2027-01-25"))
  expect last.verdicts == [:warranty] and lines(last) == ["battery postponed 0"]
  expect credits(last).is_empty() and last.bill.due_cents == 0
  expect cover(last, :port) == date("2027-04-04") and shares(last) == [8000, 0, 0, 8000]
}

test "once the damage is cleared, a defect that's free can show a mistake again" {
  var shop = Shop.after_first([replaced(:port, :defect)])
  shop.leave_damaged_battery_waiting()
  last = shop.quote(Visit { ..shop.visit_with_bad_battery("2027-01-25"), cleared: ["battery"] })
  expect lines(last) == ["battery postponed 0"] and credits(last) == ["J1 port 6500"]
}

test "open damage cancels its part's credit if it can account for the symptom" {
  shop = Shop.after_cracking(:port)
  last = shop.quote(shop.offer_to_remove("2027-02-01", :port))
  expect lines(last) == ["battery not_covered 8000"] and credits(last).is_empty()
  expect last.bill.due_cents == 8000
}

test "a credited screen with open damage is left in, unless the damage is cleared" {
  shop = Shop.after_cracking(:screen)
  last = shop.quote(shop.offer_to_remove("2027-02-01", :screen))
  expect lines(last) == ["battery missed 8000"] and credits(last) == ["J1 screen 12000"]
  expect fates(last) == ["J1 screen left_in"]
  expect open_faults(last) == ["screen damage J2 2027-01-18"]
  expect last.bill.due_cents == -4000 and shares(last) == [20000, 8000, 0, 12000]

  cleared = Visit { ..shop.offer_to_remove("2027-02-01", :screen), cleared: ["screen"] }
  expect fates(shop.quote(cleared)) == ["J1 screen returned"]
}

test "bad work on a cracked screen is free, and only a new screen closes the damage" {
  var shop = Shop.after_new_screen()
  _ = shop.report("2027-01-18", :screen, :damage)
  refit = Finding { part: "screen", cause: :workmanship, fix: Fix { price_cents: 2000 } }
  mended = shop.quote(shop.visit_with_no_picture("2027-02-01", refit))
  expect mended.bill.due_cents == 0 and open_faults(mended) == ["screen damage J2 2027-01-18"]
  expect mended.warranties[0].is_suspended

  last = shop.quote(shop.visit_with_no_picture("2027-02-01", replaced(:screen, :workmanship)))
  expect last.bill.due_cents == 0 and fates(last) == ["J1 screen scrapped"]
  expect last.open_faults.is_empty() and shares(last) == [12000, 0, 0, 12000]
}

test "paid labor on a cracked screen closes the damage, so the screen is later free and claimed" {
  var shop = Shop.after_new_screen()
  _ = shop.report("2027-01-18", :screen, :damage)
  unmended = shop.quote(shop.visit_with_no_picture("2027-04-20", replaced(:screen, :defect)))
  expect lines(unmended) == ["screen old_damage 12000"] and unmended.bill.due_cents == 12000
  expect fates(unmended) == ["J1 screen scrapped"]

  _ = shop.settle(shop.visit_with_no_picture("2027-02-01", mended(:screen, :defect)))
  last = shop.settle(shop.visit_with_no_picture("2027-04-20", replaced(:screen, :defect)))
  expect lines(last) == ["screen covered 0"] and fates(last) == ["J1 screen claimed"]
  expect cover(last, :screen) == date("2027-05-20") and shares(last) == [12000, 0, 6000, 6000]
}

test "open damage suspends the shop's warranty and hides the supplier's, until it's cleared" {
  var shop = Shop.after_new_screen()
  suspended = shop.report("2027-01-18", :screen, :damage).warranties[0]
  expect suspended.days_left == 76 and suspended.covered_until == date("2027-04-04")
  expect suspended.is_suspended and suspended.supplier_days_left is none

  restored = shop.quote(Visit { ..shop.visit("2027-01-18", []), cleared: ["screen"] }).warranties[0]
  expect restored == Warranty { ..suspended, is_suspended: false, supplier_days_left: 351 }
}

test "a suspended warranty still covers another part that the shop broke" {
  var shop = Shop.after_new_screen()
  _ = shop.report("2027-01-18", :screen, :damage)
  expect lines(shop.quote(shop.visit("2027-02-01", [replaced(:port, :workmanship)])))
    == ["port shop_caused 0"]
}
