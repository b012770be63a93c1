#!/bin/sh
# Runs both commands on a large shop's jobs: 200,000 in all, 2,000 of them on the returning phone.
set -eu
cp "$(dirname "$0")"/../examples/terms.json "$(dirname "$0")"/../examples/visit.json .

awk -v total="${JOBS:-200000}" -v on_phone="${ON_PHONE:-2000}" 'BEGIN {
  repair = "{\"part\":\"port\",\"symptoms\":[\"no_charge\"],\"paid_cents\":6500," \
    "\"fitted\":{\"supplier\":\"acme\",\"cost_cents\":1500}}"
  for (n = 0; n < total; n++) {
    device = n < on_phone ? "phone-4471" : "other-" n
    printf "%s{\"id\":\"old-%d\",\"device\":\"%s\",\"date\":\"2027-01-04\",\"repairs\":[%s]}\n",
      n == 0 ? "[" : ",", n, device, repair
  }
  print "]"
}' > jobs.json

# Had each job reported the battery, no port would be credited.
sed 's/"repairs"/"unrepaired":[{"part":"battery","cause":"defect"}],&/' jobs.json > reported.json
"$PROGRAM" settle terms.json reported.json visit.json > advised
grep -q '^battery  *reported earlier' advised
test "$(grep -c 'credit: not needed' advised)" = 0

# Nor would one be if each job had put off free work on the battery, or on the port itself.
for part in battery port; do
  sed "s/\"repairs\"/\"postponed\":[\"$part\"],&/" jobs.json > postponed.json
  "$PROGRAM" settle terms.json postponed.json visit.json > "owed-$part"
  test "$(grep -c 'credit: not needed' "owed-$part")" = 0
done
grep -q '^battery  *reported under warranty' owed-battery
grep -q "^port  *old-$((${ON_PHONE:-2000} - 1))  *2027-01-04$" owed-port

# Had each job had 10.00 off, each port would be credited for what was paid.
sed 's/"repairs"/"discount_cents":1000,&/' jobs.json > discounted.json
sed 's/"removable"/"discount_cents":1500,&/' visit.json > voucher.json
"$PROGRAM" settle terms.json discounted.json voucher.json > reduced
grep -q '^Discount  *-15.00$' reduced
test "$(grep -c 'credit: not needed.* -55.00$' reduced)" = "${ON_PHONE:-2000}"

"$PROGRAM" quote terms.json jobs.json visit.json > quoted
"$PROGRAM" settle terms.json jobs.json visit.json > settled
cmp quoted settled

# Every port that was sold for this phone is credited, and only the one that's in it goes back.
test "$(grep -c 'credit: not needed' settled)" = "${ON_PHONE:-2000}"
test "$(grep -c 'send it back' settled)" = 1
test "$(grep -c '"device"' jobs.json)" = "$((${JOBS:-200000} + 1))"
