#!/bin/sh
# Times the built program on seasons of 380 matches whose replacements are hard to place.
set -eu
example=$(dirname "$0")/../example
last_line='$s/,$//'

evening='"kickoff": "2027-03-06T20:00:00Z"'
afternoon='"kickoff": "2027-03-06T15:00:00Z"'
morning='"kickoff": "2027-03-08T10:00:00Z"'
shared='"is_exclusive": false'

# These print a line of JSON for each number from $1 to $2, with the category $3 and the fields $4.
promise() { seq "$1" "$2" | sed "s/.*/{\"id\": \"m&\", \"category\": \"$3\", $4},/"; }
offer() { promise "$1" "$2" "$3" "$4, \"accepted\": \"for_any\"" | sed 's/"m/"r/'; }

# The example's contract, with no tolerance, and with these minimums in place of its own.
write_contract() {
  sed -e '/"count"/d' -e 's/"deductible": 2.5/"deductible": 0/' -e "s/\"minimums\": \[/&$1/" \
    "$example/contract.json" > contract.json
}

# Of 380 matches, those on standard input are lost, and the others are played as promised.
write_schedule() {
  cat > lost
  first_played=$(($(wc -l < lost) + 1))
  echo "[$(cat lost) $(promise "$first_played" 380 regular "$evening" | sed "$last_line")]" \
    > schedule.json
  seq "$first_played" 380 | sed 's/.*/{"id": "m&"},/' | sed "$last_line" > played
}

# The replacements are on standard input.
write_delivery() {
  echo "{\"as_of\": \"2027-06-01T00:00:00Z\", \"played\": [$(cat played)],
    \"replacements\": [$(sed "$last_line")]}" > delivery.json
}

value_within() { timeout "$1" "$PROGRAM" contract.json schedule.json delivery.json; }

# The playoffs would earn more in the derbies' places, so each that the minimum takes costs credit.
{ promise 1 23 playoff "$morning"; promise 24 92 derby "$morning"; } | write_schedule
{
  offer 1 40 playoff "$afternoon"
  offer 41 60 playoff "$evening"
  offer 61 70 playoff "$evening, $shared"
  offer 71 100 derby "$morning, $shared"
} | write_delivery

# These are for each count from 0 to 23, and come from trying every mix of the four kinds.
count=0
for rebate in \
  191,161.36 191,161.36 197,327.85 203,494.35 209,660.84 215,827.34 \
  221,993.83 228,160.33 234,326.82 240,493.32 246,659.82 258,992.81 \
  271,325.80 283,658.79 295,991.78 308,324.77 320,657.76 332,990.75 \
  345,323.74 357,656.73 369,989.72 382,322.71 394,655.70 406,988.69
do
  write_contract "{\"name\": \"playoffs\", \"count\": $count, \"categories\": [\"playoff\"]}"
  echo "With a count of $count:"
  value_within 10 > statement
  grep -x "Rebate  *$rebate" statement
  grep -x 'Right to terminate: no' statement
  if grep 'Too many placings' statement; then exit 1; fi
  count=$((count + 1))
done

# The search can't tell that "exclusive" and "prime" rule each other out, so it uses all its effort.
{ promise 1 40 derby "$evening"; promise 41 80 all_stars "$evening"; } | write_schedule
{
  offer 1 20 derby "$evening"
  offer 21 40 derby "$morning"
  offer 41 80 regular "$evening"
  offer 81 100 regular "$evening, $shared"
} | write_delivery
write_contract '{"name": "exclusive", "count": 380, "exclusive_only": true}, \
  {"name": "prime", "count": 362, "slots": ["prime"]}, \
  {"name": "derbies", "count": 21, "categories": ["derby"]}'

status=0
value_within 20 2> refusal || status=$?
test "$status" -eq 1
grep 'too many ways to share the replacements' refusal
