#!/bin/sh
# Runs the built program on a season as long as Major League Baseball's, with every match lost.
set -eu
matches=${1:-2430}
last_line='$s/,$//'

cat > contract.json <<END
{"fee": ${matches}00, "installments": [{"due": "2027-12-01", "amount": ${matches}00}],
 "last_day": "2027-10-31", "time_zone": "UTC",
 "categories": {"regular": {"weight": 1, "is_final": false}},
 "slots": [{"name": "prime", "from": "19:00", "until": "22:00", "percent": 100}],
 "other_hours_percent": 80, "non_exclusive_percent": 50, "tolerance": {"threshold": 5},
 "minimums": [{"name": "prime", "count": $((matches / 10)), "slots": ["prime"]}]}
END

# Prints a line of JSON for each match, with an id that starts with $1 and the fields in $2.
events() {
  seq "$matches" | sed "s/.*/{\"id\": \"$1&\", \"category\": \"regular\", $2},/"
}

evening='"kickoff": "2027-05-01T20:00:00Z"'
morning='"kickoff": "2027-05-01T09:00:00Z"'
accepted='"accepted": "for_any"'
echo "[$(events match "$evening" | sed "$last_line")]" > schedule.json

# The mornings are worth more, but the minimum needs a tenth of the shared evenings.
cat > delivery.json <<END
{"as_of": "2027-11-01T00:00:00Z", "played": [], "replacements": [
$(events morning "$morning, $accepted")
$(events shared "$evening, $accepted, \"is_exclusive\": false" | sed "$last_line")]}
END

"$PROGRAM" contract.json schedule.json delivery.json > statement
shared=$((matches / 10))
tr -d , < statement | grep -x "Rebate  *$((50 * shared + 20 * (matches - shared))).00"
grep -x 'Right to terminate: no' statement
if grep 'Too many placings' statement; then exit 1; fi

# As many matches again are still to come when a notice ends the contract, so each is worth 50. The
# final account gives every lost place a morning, and hands back the rest.
later='"kickoff": "2027-06-01T20:00:00Z"'
echo "[$(events match "$evening") $(events later "$later" | sed "$last_line")]" > schedule.json
sed 's/"minimums"/"terminate_above_percent": 5, &/' contract.json > limited.json
sed 's/"2027-11-01T00:00:00Z"/"2027-05-02T23:59:59Z", "notice_served": "2027-05-02"/' \
  delivery.json > noticed.json

"$PROGRAM" limited.json schedule.json noticed.json | tr -d , > statement
grep -x 'Notice: the contract ended on 2027-05-02' statement
grep -x "Final rebate  *$((10 * matches)).00" statement
grep -x "Handed back  *$((50 * matches)).00" statement
grep -x "Service pays  *$((40 * matches)).00" statement

# The first matches are all put off beyond the last day, to a morning, and accepted under their own
# ids. Each loses a fifth of its 50, and the others are played as promised.
november='"kickoff": "2027-11-06T09:00:00Z"'
cat > late.json <<END
{"as_of": "2027-11-07T00:00:00Z", "played": [
$(events match "$november" | sed 's/ "category": "regular",//')
$(seq "$matches" | sed 's/.*/{"id": "later&"},/' | sed "$last_line")], "replacements": [
$(events match "$november, $accepted" | sed "$last_line")]}
END

"$PROGRAM" contract.json schedule.json late.json | tr -d , > statement
grep -x "Rebate  *$((10 * matches)).00" statement
test "$(grep -c ' by match' statement)" -eq "$matches"
