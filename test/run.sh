#!/bin/sh
# Tests the output and exit codes of the built program, $PROGRAM. It runs in an empty folder.
set -eu

# Runs a command, saves what it prints in the files out and err, and checks its exit code.
expect_exit() {
  expected_code=$1
  shift
  code=0
  "$@" > out 2> err || code=$?
  if [ "$code" != "$expected_code" ]; then
    echo "$*: expected exit code $expected_code, but got $code: $(cat err)"
    exit 1
  fi
}

expect_text() {
  grep -qF -- "$2" "$1" || { echo "expected '$2' in $1, but got: $(cat "$1")"; exit 1; }
}

expect_exit 2 "$PROGRAM" missing
expect_text err 'no such file or folder'

expect_exit 0 "$PROGRAM" --help
expect_text out usage

# Writes a job with two rolls of $1 layers each, $2 pieces, stacks of up to $3 and a tolerance of $4.
write_job() {
  pieces=
  for number in $(seq "$2"); do
    start=$((500 + number * 6000 / $2))
    start=$(printf '%d.%03d' $((start / 1000)) $((start % 1000)))
    pieces="$pieces${pieces:+,}{\"name\": \"p$number\", \"start_m\": $start, \"length_m\": 0.7}"
  done

  cat > job.json <<END
{"table_length_m": 8, "spreading_tension_n_per_m": 10, "tolerance_mm": $4, "max_stack_layers": $3,
 "room": {"tables": 3, "cut_minutes": 30, "opens": "08:00", "closes": "17:00"},
 "pieces": [$pieces], "rolls": [
  {"name": "navy", "weight_gsm": 160, "layers": $1, "recovery_tests": [
    {"tension_n_per_m": 20, "stretched_mm": 526, "relaxed_mm": 500, "readings": [
      {"minutes": 1, "mm": 515}, {"minutes": 60, "mm": 507.5}, {"minutes": 2880, "mm": 500}]}]},
  {"name": "gray", "weight_gsm": 220, "layers": $1, "recovery_tests": [
    {"tension_n_per_m": 20, "stretched_mm": 512, "relaxed_mm": 500, "readings": [
      {"minutes": 1, "mm": 506}, {"minutes": 60, "mm": 502.5}, {"minutes": 2880, "mm": 500}]}]}]}
END
}

# A full day's order: 200 layers of 50 pieces, which has to be split. Each of the 10,000 pieces is
# listed once, and is within tolerance.
expect_full_order() {
  tail -n +2 out | tr -d '"' > rows
  [ "$(wc -l < rows)" -eq 10000 ]
  [ "$(cut -d, -f2,4 rows | sort -u | wc -l)" -eq 10000 ]
  awk -F, '$6 > 7 || $6 < -7 || ++count[$1] > 80 * 50 { exit 1 }' rows
}

write_job 100 50 80 7
expect_exit 0 "$PROGRAM" --csv job.json
expect_text err 'Resting time'
expect_full_order

# The same order, scheduled.
expect_exit 0 "$PROGRAM" --schedule --csv job.json
expect_text err 'Schedule: '
expect_full_order

# An order of 100,000 layers, with a year of weekends off, and then with every day off but the first.
write_job 50000 1 2 7
mv job.json plain.json
for days_off in "$(seq -s, 2 7 366),$(seq -s, 3 7 366)" "$(seq -s, 2 366)"; do
  sed "s/\"opens\"/\"days_off\": [$days_off], &/" plain.json > job.json
  expect_exit 0 "$PROGRAM" --schedule job.json
  expect_text out 'Schedule: '
  if grep -E "(Spread|cut) day ($(echo "$days_off" | tr , '|')) " out; then
    echo "work is booked on a day off"
    exit 1
  fi
done

write_job 3 2 6 0.1
expect_exit 1 "$PROGRAM" job.json
expect_text out 'No stack height'

# Output that can't be written isn't a success.
if [ -w /dev/full ]; then
  code=0
  "$PROGRAM" job.json > /dev/full 2> err || code=$?
  [ "$code" -eq 3 ]

  # With --csv, the advice and its warnings are on standard error.
  write_job 1 2 1 20
  code=0
  "$PROGRAM" --csv job.json > out 2> /dev/full || code=$?
  [ "$code" -eq 3 ] || { echo "the advice was lost, but the exit code is $code"; exit 1; }

  code=0
  "$PROGRAM" --schedule job.json > /dev/full 2> err || code=$?
  [ "$code" -eq 3 ]

  code=0
  "$PROGRAM" --schedule --csv job.json > out 2> /dev/full || code=$?
  [ "$code" -eq 3 ] && [ ! -s out ] || { echo "the schedule was lost, with code $code"; exit 1; }
fi
