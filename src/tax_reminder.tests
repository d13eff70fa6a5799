import ./samples { date, example_plan }

test "an earlier pay and its taxes both have dates in the years 0 to 9999" {
  var plan = Plan { ..example_plan(), months: 1 }
  plan.pay.day = 1
  plan.start = date("0000-01-05")
  expect pays_with_unlisted_taxes(plan)
    == [EarlierPay { paid: date("0000-01-01"), taxes_due: date("0000-02-10") }]
  plan.start = date("9999-12-05")
  expect pays_with_unlisted_taxes(plan)
    == [EarlierPay { paid: date("9999-11-01"), taxes_due: date("9999-12-10") }]
}
