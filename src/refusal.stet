// The reasons that the library refuses its input. It never guesses at a name that it doesn't know,
// because a misspelled part or symptom would otherwise be billed as a new fault.
import ./jobs { ChargeId }

pub type Refusal =
  | unknown_part(Text)
  | unknown_symptom(Text)
  | unknown_supplier(Text)
  | warranty_too_long(part: Text)
  | warranty_before_job(job: Text, part: Text)
  | repeated_job(Text)
  | repeated_part(job: Text, part: Text)
  | also_repaired(job: Text, part: Text)
  | nothing_open(job: Text, part: Text)
  | never_repaired(job: Text, part: Text)
  | never_fitted(job: Text, part: Text, fitted_in: Text)
  | unknown_repair(job: Text, part: Text, repaired_in: Text)
  | unknown_charge(job: Text, ChargeId)
  | already_credited(job: Text, ChargeId)
  | wrong_credit(job: Text, ChargeId)
  | other_device(job: Text, named: Text)
  | unknown_device(Text)
  | known_device(device: Text, first_job: Text)
  | no_earlier_work(job: Text, part: Text)
  | out_of_order(job: Text, latest: Text)
  | too_large

Refusal is Shown {
  fn text(self) -> Text {
    match self {
      :unknown_part(part) => "the terms have no part called {part}"
      :unknown_symptom(symptom) => "the terms have no symptom called {symptom}"
      :unknown_supplier(supplier) => "the terms have no supplier called {supplier}"
      :warranty_too_long(part) => "the warranty on {part} would end after the year 9999"
      :warranty_before_job(job, part) => "job {job}'s warranty on {part} ends before the job's date"
      :repeated_job(job) => "there's already a job {job}"
      :repeated_part(job, part) => "job {job} lists {part} twice"
      :also_repaired(job, part) => "job {job} repairs {part}, and lists it as unrepaired"
      :nothing_open(job, part) => "job {job} clears {part}, which has no open fault"
      :never_repaired(job, part) => "job {job} names {part}, which the shop hasn't repaired"
      :never_fitted(job, part, fitted_in) =>
        "job {job} claims {part}, which no earlier job {fitted_in} fitted"
      :unknown_repair(job, part, repaired_in) =>
        "job {job} dates the warranty on {part}, which no earlier job {repaired_in} repaired"
      :unknown_charge(job, charge) => "job {job} names {charge}, which isn't an earlier charge"
      :already_credited(job, charge) => "job {job} names {charge}, which was already credited"
      :wrong_credit(job, charge) => "job {job}'s credit isn't what was paid for {charge}"
      :other_device(job, named) => "job {job} names job {named}, which is on another device"
      :unknown_device(device) => "there's no past job on device {device}"
      :known_device(device, first_job) =>
        "this isn't a first visit, since device {device} already has job {first_job}"
      :no_earlier_work(job, part) =>
        "job {job} is a first visit, so the fault in {part} can't be the shop's workmanship"
      :out_of_order(job, latest) => "job {job} is dated before job {latest} on the same device"
      :too_large => "the amounts are too large to add up"
    }
  }
}
