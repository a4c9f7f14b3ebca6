#!/bin/sh
# Times the built program, $PROGRAM, on an order of 60 rolls with one hard roll first, in the middle
# and last. It takes a few minutes, so the gate doesn't run it. Run it in an empty folder.
set -eu

# Prints a roll of 20 layers, from its name, weight, stretched length and five readings.
roll() {
  cat <<END
{"name": "$1", "weight_gsm": $2, "layers": 20, "recovery_tests": [
  {"tension_n_per_m": 20, "stretched_mm": $3, "relaxed_mm": 500, "readings": [
    {"minutes": 1, "mm": $4}, {"minutes": 10, "mm": $5}, {"minutes": 60, "mm": $6},
    {"minutes": 240, "mm": $7}, {"minutes": 1440, "mm": $8}]}]}
END
}

# Writes a job with a tolerance of $1, whose roll number $2 is $3. The others are gray.
write_job() {
  rolls=
  for number in $(seq 60); do
    next=$(roll "gray $number" 220 512 506 504.5 502.5 501 500)
    if [ "$number" -eq "$2" ]; then next=$3; fi
    rolls="$rolls${rolls:+,}$next"
  done

  cat > job.json <<END
{"table_length_m": 6, "spreading_tension_n_per_m": 10, "tolerance_mm": $1, "max_stack_layers": 60,
 "rolls": [$rolls], "pieces": [
  {"name": "front", "start_m": 0.15, "length_m": 0.72},
  {"name": "back", "start_m": 2.6, "length_m": 0.75},
  {"name": "sleeve", "start_m": 3.4, "length_m": 0.25},
  {"name": "neckband", "start_m": 5.3, "length_m": 0.45, "tolerance_mm": 3}]}
END
}

# With a tolerance of $1 and the hard roll $2, the exit code is $3 and the output begins with $4.
# The time that it takes with that roll first may at most be doubled by moving it.
expect_anywhere() {
  limit=600
  for place in 1 30 60; do
    write_job "$1" "$place" "$2"
    start=$(date +%s)
    code=0
    timeout "$limit" "$PROGRAM" job.json > out || code=$?
    seconds=$(($(date +%s) - start))
    echo "hard roll at $place: exit code $code after $seconds s"
    [ "$code" -eq "$3" ]
    [ "$(head -c "${#4}" out)" = "$4" ]
    if [ "$place" -eq 1 ]; then limit=$((2 * seconds + 1)); fi
  done
}

expect_anywhere 4 "$(roll navy 160 526 515 512 507.5 503.5 500.5)" 0 \
  'Stack height: up to 20 layers, in 69 stacks
Resting time: 47 h from'

expect_anywhere 5 "$(roll slack 220 560 535 528 517 508 501)" 1 'No stack height'
