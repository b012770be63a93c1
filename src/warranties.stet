// The warranty that remains on each part.
import json { Json }
import time { Date, days_between }
import ./facts { open_fault }
import ./history { History, has_cover_for_promises, knows_cover }
import ./pending { pending_on }
import ./rules { is_right_warranty, reports_warranties, supplier_warranty_left }
import ./terms { Days, Terms }
import ./validity { use_known_names }

// Days left are 0 on a warranty's last day, and none once it has ended.
pub data Warranty {
  part: Text,
  // The shop's warranty to the customer.
  covered_until: Date?,
  days_left: Days?,
  // Whether it's running, and its part has open damage.
  is_suspended: Bool,
  // The supplier's warranty to the shop, which is none while the part has open damage.
  supplier_days_left: Days?,
}

pub Warranty is Json { writes_null = true }

pub spec fn Warranty.lasts_to(self, part: Str, today: Date, day: Date) -> Bool {
  @part == part
    and @covered_until is some(last_day)
    and day <= last_day
    and @days_left == days_between(today, last_day)
}

// Lists every part that the shop has repaired, in the order that it first did.
pub fn remaining_warranties(terms: Terms, history: History, today: Date) -> List<Warranty> {
  proved require history.keeps_promises(terms), use_known_names(terms, history.jobs)
  claim succeeds
  claim if succeeds { reports_warranties(terms, history.jobs, today, result) }
  claim if succeeds {
    every charge in history.charges {
      if charge.is_under_warranty(today) {
        any warranty in result {
          warranty.lasts_to(charge.id.part, today, charge.covered_until)
        }
      }
    }
  }

  parts = Set.of(history.charges.map(charge => charge.id.part)).keys()
  parts.map(part => warranty_on(terms, history, today, part))
}

fn warranty_on(terms: Terms, history: History, today: Date, part: Str) -> Warranty {
  proved require history.keeps_promises(terms), use_known_names(terms, history.jobs)
  claim succeeds
  claim if succeeds { is_right_warranty(terms, history.jobs, today, result) }
  claim if succeeds {
    every charge in history.charges {
      if charge.id.part == part and charge.is_under_warranty(today) {
        result.lasts_to(part, today, charge.covered_until)
      }
    }
  }

  covered_until = history.charges
    .filter(charge => charge.id.part == part and charge.is_under_warranty(today))
    .map(charge => charge.covered_until)
    .max()
  proof has_cover_for_promises(terms, history)
  proof knows_cover(terms, history, covered_until else today)
  is_damaged = pending_on(history.pending, part).has_open_damage()
  prove is_damaged == (open_fault(history.jobs, part)?.cause == :damage)
  Warranty {
    part,
    covered_until,
    days_left: covered_until.map(last_day => days_between(today, last_day)),
    is_suspended: is_damaged and covered_until is not none,
    supplier_days_left: if is_damaged {
      none
    } else {
      supplier_days_left(terms, history, today, part)
    },
  }
}

fn supplier_days_left(terms: Terms, history: History, today: Date, part: Str) -> Days? {
  proved require use_known_names(terms, history.jobs)
  claim succeeds and result == supplier_warranty_left(terms, history.jobs, today, part)

  fitted = try history.fitted(part)
  Days.of(terms.supplier(fitted.supplier).warranty_days - days_between(fitted.date, today))
}
