fn Ledger.charge_all(edit self, sources: [Size]) -> List<Outcome> {
  sources.map(source => @charge(source))
}

test "a source gives its items, then its end, and then nothing" {
  var ledger = Ledger([2], 9)
  expect ledger.charge_all([0, 0, 0, 0]) == [:item(0), :item(1), :end, :after_end]
  expect ledger.meters[0].read == 3
}

test "each pull goes to one request, in the order that it was made" {
  var ledger = Ledger([1, none], 9)
  _ = ledger.charge_all([1, 0])
  expect ledger.close_request()
    == [Pull { source: 1, outcome: :item(0) }, Pull { source: 0, outcome: :item(0) }]
  expect ledger.close_request().is_empty()
  _ = ledger.charge(1)
  expect ledger.close_request() == [Pull { source: 1, outcome: :item(1) }]
}

test "each request may use the whole limit, and no more" {
  var ledger = Ledger([none, 5], 2)
  _ = ledger.charge_all([0, 0])
  expect not ledger.is_cut_off()
  _ = ledger.close_request()
  expect ledger.charge_all([0, 0, 0, 1]) == [:item(2), :item(3), :refused, :refused]
  expect ledger.is_cut_off()
}

test "a finite source only counts toward the limit after its end" {
  var ledger = Ledger([2], 1)
  expect ledger.charge_all([0, 0, 0, 0, 0]) == [:item(0), :item(1), :end, :after_end, :refused]
}
