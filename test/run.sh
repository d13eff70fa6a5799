#!/bin/sh
# Tries the built program, $PROGRAM, on its own example. It runs in an empty folder.
set -eu

"$PROGRAM" example > plan.jsonc
"$PROGRAM" forecast plan.jsonc > first
grep -q 'The highest tested pay within the limit is' first

# The runs are shared among threads, which mustn't change the report.
"$PROGRAM" forecast plan.jsonc > second
diff first second
