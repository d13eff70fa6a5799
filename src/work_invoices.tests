import ./samples { example_plan }

test "a new invoice has its client's terms, VAT rate and delays" {
  plan = Plan { ..example_plan(), months: 1 }
  jobs = [0, 2].map(contract => Job {
    contract,
    price: :fixed(100.1),
    first_day: 0,
    last_day: none,
    days: 1,
    monthly_limit: none,
  })

  var rng = random.new(1)
  invoices = draw_work_invoices(plan, plan.calendar().months(), jobs, [0, 1], edit rng)

  expect invoices.map(invoice => (invoice.total, invoice.due)) == [(124.12, 14), (100.1, 22)]
  expect invoices[1].paid is some(22 | 24 | 29 | 37)
}
