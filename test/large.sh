#!/bin/sh
# Forecasts ten years with the largest amounts and long lists, and checks that a run reconciles.
set -eu

most=1000000000
repeat() { seq "$1" | sed "s/.*/$2,/"; }

cat > plan.jsonc << END
{
  "start": "2027-01-01", "months": 120, "cash": $most, "floor": -$most, "risk_limit_percent": 5,
  "pay": { "gross": $most, "day": 31, "test_up_to": $most, "test_step": 100000 },
  "payroll_taxes": {
    "income_tax_percent": 100, "tax_free_per_month": 0, "pension_percent": 50,
    "employee_unemployment_percent": 49.99, "employer_unemployment_percent": 100,
    "social_tax_percent": 100, "social_tax_minimum_base": $most, "due_day": 10
  },
  "vat": { "percent": 100, "due_day": 20 },
  "taxes_owed": [$(repeat 200 '{"name": "&", "amount": '$most', "due": "9999-12-31"}')],
  "work": { "weekdays": ["mon", "tue", "wed", "thu", "fri", "sat", "sun"], "days_per_month": 31 },
  "clients": [$(repeat 200 '{"name": "&", "terms_days": 30, "past_delays": [0, &, 36500]}')],
  "invoices": [
    $(repeat 200 '{"number": "&", "client": "&", "total": &.01, "due": "2027-01-01"}')
    $(repeat 100 '{"number": "P&", "client": "&", "total": '$most', "due": "0000-01-01", \
      "promise": {"chance_percent": 99.99, "most_days_late": 36500, "parts": [ \
        {"date": "1930-01-01", "amount": 999999000}, {"date": "1931-01-01", "amount": &}, \
        {"date": "9999-12-31", "amount": 0.01}]}}')
  ],
  "contracts": [
    $(repeat 100 '{"name": "F&", "client": "&", "chance_percent": 100, "days": 10, \
      "price": {"fixed": '$most'}, "start": "2027-01-01", \
      "interim": {"date": "2027-01-01", "percent": 89.99}}')
    $(repeat 100 '{"name": "U&", "client": "&", "chance_percent": 100, "days": 36500, \
      "price": {"fixed": '$most'}, "start": "2036-01-01", "days_per_month": 1, \
      "interim": {"date": "9999-12-31", "percent": 99.99, "days_done": 36500}}')
    $(repeat 100 '{"name": "&", "client": "&", "chance_percent": 80, "days": 36500, \
      "price": {"per_day": '$most'}, "start": "0000-01-01", "latest_start": "2027-01-01", \
      "days_per_month": 1, "done_this_month": 0}')
  ],
  "bills": [$(repeat 10 '{"name": "&", "total": '$most', "due": "0000-01-01", "repeats": "weekly"}')]
}
END

"$PROGRAM" forecast plan.jsonc --runs 100 > report
grep -q '10,001 amounts tested' report
[ "$(grep -c "of it isn't promised" report)" = 100 ]

"$PROGRAM" chase plan.jsonc --runs 100 --pay 0 > chase
[ "$(grep -c '%$' chase)" = 300 ]

# Add the printed entries up again, in cents.
"$PROGRAM" replay plan.jsonc | tr -d ',.' | sed 's/  short$//' > replay
[ "$(grep -c '^[0-9]*: F[0-9]* interim .* 179980000000$' replay)" = 100 ]
[ "$(grep -c '^[0-9]*: F[0-9]* final .* 20020000000$' replay)" = 100 ]
sed '1,/Opening cash/d' replay | awk -v cash="${most}00" -v most="${most}00" '
  /^2/ { cash += $(NF - 1); entries += 1; if (cash != $NF + 0) wrong = 1 }
  /^Opening/ { closes = (cash == $NF + 0 && $2 + $5 - $8 == cash) }
  /^Closing/ { owes = ($2 == cash && $7 > 200 * most && $2 - $7 == $NF + 0) }
  END { exit wrong || !closes || !owes || entries < 5000 }'
