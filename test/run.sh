#!/bin/sh
# Runs the built program, $PROGRAM, on a boat's worth of cylinders and on far more.
set -eu

# Prints a sheet with $1 banks and $2 cylinders. Every tenth cylinder is overdue.
sheet() {
  awk -v banks="$1" -v cylinders="$2" 'BEGIN {
    print "filling 35 C\nsea 26 C\ncompressor 250 L/min"
    for (i = 1; i <= banks; i++)
      printf "bank B%d %d L %d bar\n", i, 8 * cylinders / banks, 200 + i % 3 * 50
    for (i = 1; i <= cylinders; i++)
      printf "cylinder C%d %d L %d bar rated %d bar %s\n", i, 10 + i % 6, i * 37 % 90,
        i % 2 ? 207 : 232, i % 10 ? "" : "overdue"
  }'
}

# In the plan $1 for sheet.txt, no overdue cylinder is connected. Each other's "Never go above" is
# its rating, or $2 bar if that's lower, and each step closes at a reading within it.
check_steps() {
  awk -v most="$2" '
    NR == FNR {
      if ($1 == "cylinder" && $NF != "overdue") stop[$2 ","] = $8 < most ? $8 : most
      next
    }
    $1 == "Connect" {
      if (!($3 in stop)) { print "overdue: " $0; exit 1 }
      limit = stop[$3]
      if ($(NF - 1) != limit) { print "wrong stop: " $0; exit 1 }
    }
    $4 == "Open" {
      steps++
      if (!match($0, /close at [0-9.]+ bar/)) { print "no reading: " $0; exit 1 }
      if (substr($0, RSTART + length("close at ")) + 0 > limit + 0) { print "unsafe: " $0; exit 1 }
    }
    END { if (!steps) exit 1 }
  ' sheet.txt "$1"
}

check() {
  sheet "$1" "$2" > sheet.txt
  "$PROGRAM" sheet.txt > plan.txt
  "$PROGRAM" < sheet.txt | cmp - plan.txt

  # The summary has each cylinder that isn't overdue, once.
  awk '$1 == "cylinder" && $NF != "overdue" { print $2 }' sheet.txt > expected
  awk '$2 == "full" || $2 == "short" { print $1 }' plan.txt | cmp - expected

  check_steps plan.txt 500
}

check 4 30
check 50 10000

# A target of 200 bar needs 208.6, so no step passes that, or the 207 that half are rated for.
{ cat sheet.txt; echo 'target 200 bar'; } | "$PROGRAM" > target_plan.txt
check_steps target_plan.txt 208.6

# 5,000 more cylinders, rated as high as the highest bank, cost none of those that were filled.
awk 'BEGIN { for (i = 1; i <= 5000; i++) printf "cylinder S%d 7 L 50 bar rated 300 bar\n", i }' |
  cat sheet.txt - | "$PROGRAM" > mixed_plan.txt
full() { awk '$2 == "full," { count = $1 } END { print count }' "$1"; }
[ "$(full mixed_plan.txt)" -eq "$(full plan.txt)" ]

# Prints a day with 4 banks and $1 rounds of $2 cylinders, each after a line "charge $3". Only the
# last round says that C1 is overdue.
day() {
  awk -v rounds="$1" -v cylinders="$2" -v time="$3" 'BEGIN {
    print "filling 35 C\nsea 26 C\ncompressor 250 L/min"
    for (i = 1; i <= 4; i++) printf "bank B%d 80 L %d bar rated 300 bar\n", i, 100 + i * 30
    for (r = 1; r <= rounds; r++) {
      printf "charge %s\nround R%d\n", time, r
      for (i = 1; i <= cylinders; i++)
        printf "cylinder C%d %d L %d bar rated %d bar %s\n", i, 10 + i % 3, 30 + i * r * 37 % 60,
          i % 2 ? 207 : 232, i == 1 && r == rounds ? "overdue" : ""
    }
  }'
}

# Every other cylinder is filled in every round, and no bank is charged past its rating.
check_day() {
  day "$@" > day.txt
  timeout 60 "$PROGRAM" day.txt > day_plan.txt
  [ "$(grep -c '^DO NOT FILL cylinder C1:' day_plan.txt)" = "$1" ]
  [ "$(grep -A 1 '^THE DAY$' day_plan.txt | tail -n 1)" = "$(($1 * ($2 - 1))) full, 0 short." ]
  awk '
    $1 == "Connect" && $3 == "C1," { print "overdue: " $0; exit 1 }
    $3 == "Charge" { charges++; if ($(NF - 1) > 300) { print "unsafe: " $0; exit 1 } }
    END { if (!charges) exit 1 }
  ' day_plan.txt
}

check_day 3 20 'as needed'
check_day 2000 2 '20 min'

code=0
echo 'bank A 50 L 3000 psi' | "$PROGRAM" > out 2> err || code=$?
[ "$code" = 1 ]
[ ! -s out ]
grep -q 'line 1: expected' err

# A plan that's cut off doesn't pass for a whole one. This one is far more than a pipe holds.
echo 0 > code
{ "$PROGRAM" sheet.txt 2> err || echo $? > code; } | head -n 1 > out
[ "$(cat code)" = 3 ]
grep -q 'the plan is incomplete' err
