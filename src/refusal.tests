test "a refusal says which job and which part are at fault" {
  charge = ChargeId { job: "J1", part: "port" }
  cases: List<(Refusal, Text)> = [
    (:unknown_part("prot"), "the terms have no part called prot"),
    (:unknown_symptom("hums"), "the terms have no symptom called hums"),
    (:unknown_supplier("acne"), "the terms have no supplier called acne"),
    (:warranty_too_long("port"), "the warranty on port would end after the year 9999"),
    (:repeated_part("J2", "port"), "job J2 lists port twice"),
    (:also_repaired("J2", "port"), "job J2 repairs port, and lists it as unrepaired"),
    (:nothing_open("J2", "port"), "job J2 clears port, which has no open fault"),
    (:never_repaired("J2", "port"), "job J2 names port, which the shop hasn't repaired"),
    (:never_fitted("J2", "port", "J1"), "job J2 claims port, which no earlier job J1 fitted"),
    (
      :unknown_repair("J2", "port", "J1"),
      "job J2 dates the warranty on port, which no earlier job J1 repaired",
    ),
    (
      :unknown_charge("J2", charge),
      "job J2 names the port of job J1, which isn't an earlier charge",
    ),
    (
      :already_credited("J2", charge),
      "job J2 names the port of job J1, which was already credited",
    ),
    (:wrong_credit("J2", charge), "job J2's credit isn't what was paid for the port of job J1"),
    (:other_device("T1", "J1"), "job T1 names job J1, which is on another device"),
    (
      :known_device("phone", "J1"),
      "this isn't a first visit, since device phone already has job J1",
    ),
    (
      :no_earlier_work("J1", "port"),
      "job J1 is a first visit, so the fault in port can't be the shop's workmanship",
    ),
    (:out_of_order("J2", "J1"), "job J2 is dated before job J1 on the same device"),
    (:too_large, "the amounts are too large to add up"),
  ]
  for (refusal, message) in cases { expect "{refusal}" == message }
}
