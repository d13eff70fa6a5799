import ./calendar { Day }

test "only an invoice that's paid within the forecast brings money in" {
  days: List<Day?> = [none, 9, 10]
  receivables = days.map(paid => Receivable { origin: :open(0, :whole), total: 5, due: 0, paid })
  expect receipt_entries(receivables, 10) == [Entry { day: 9, movement: :receipt(1, 5) }]
}
