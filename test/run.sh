#!/bin/sh
# Tries the built program, $PROGRAM, on its own example. It runs in an empty folder.
set -eu

"$PROGRAM" example > plan.jsonc
"$PROGRAM" forecast plan.jsonc > first
grep -q 'The highest tested pay within the limit is' first

# The runs are shared among threads, which mustn't change the report.
"$PROGRAM" forecast plan.jsonc > second
diff first second

# The run that the report names as the worst can be replayed, and has that balance on that day.
sed -n 's/^The lowest balance of all is \(.*\), on \(.*\) in run \(.*\)\.$/\1 \2 \3/p' first > worst
read -r balance date run < worst
"$PROGRAM" replay plan.jsonc --run "$run" > replay
grep -q "^$date .* $balance  short\$" replay

# A plan without promises keeps the runs that it had before there were any, and chase plays them too.
grep -q ', 21.62% of runs are short' first
"$PROGRAM" chase plan.jsonc > chase
grep -q ', 21.62% of runs are short' chase

# What happened before the start changes the advice.
forecast_with() { sed "$1" plan.jsonc > changed.jsonc; "$PROGRAM" forecast changed.jsonc > changed; }
part='{"date": "2027-01-04", "amount": 5208}'
promise='{"chance_percent": 80, "most_days_late": 7, "parts": ['$part']}'
forecast_with "s/\"2026-12-30\"/&, \"promise\": $promise/"
grep -q 'within the limit is 2,600.00 gross' changed

forecast_with 's/"days": 60,/"days": 55, "done_this_month": 5,/
  s/"invoices": \[/&{"number": "S", "client": "Kask OÜ", "total": 2976, "due": "2027-02-14"},/
  s/"taxes_owed": \[/&{"name": "Support VAT", "amount": 576, "due": "2027-02-20"},/'
grep -q 'within the limit is 3,400.00 gross' changed

# Output that can't be written exits with 3.
if [ -c /dev/full ]; then
  for words in --help -h help 'forecast --help' 'help replay' example 'forecast plan.jsonc' \
    'chase plan.jsonc' 'replay plan.jsonc'
  do
    code=0
    "$PROGRAM" $words > /dev/full 2> error || code=$?
    [ "$code" = 3 ] || { echo "$words to a full disk exited with $code"; exit 1; }
    grep -q '^runway: the output is incomplete' error
  done
fi
