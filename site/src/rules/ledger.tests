fn toll(pence: Int) -> Entry {
  Entry { day: 1, item: :expense(:toll(:kings_road)), pence: -pence }
}

test "the last penny can be spent, but no more" {
  var ledger = Ledger(10)
  expect ledger.record(toll(11)) fails CantAfford { price: 11 }
  ledger.record(toll(10))
  expect ledger.purse == 0 and ledger.entries == [toll(10)]
}

test "sales at the fair are summed apart from the others" {
  var ledger = Ledger(100)
  ledger.record(Entry { day: 1, item: :purchase(:grey, 2), pence: -48 })
  ledger.record(toll(2))
  ledger.record(toll(3))
  ledger.record(Entry {
    day: 2,
    item: :sale(Sale { bird: 0, ounces: 128, buyer: :higgler }),
    pence: 18,
  })

  ledger.record(Entry {
    day: 9,
    item: :sale(Sale { bird: 1, ounces: 128, buyer: :fair }),
    pence: 44,
  })

  expect Heading.all.map(heading => ledger.total(heading)) == [-48, 0, 0, -5, 0, 0, 0, 0, 18, 44]
  expect ledger.purse == 109
  expect ledger.sales_to(:fair) == [Sale { bird: 1, ounces: 128, buyer: :fair }]
}
