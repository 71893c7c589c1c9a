import ./tests/samples { offer }

test "the lists that have ended come first, in the order that they did" {
  var endings = Endings.new()
  expect not endings.any_past_budget

  endings.record(:transfer, 5, is_past_budget: false)
  expect endings.order[0] == :transfer and not endings.any_past_budget

  endings.record(:flight, 5, is_past_budget: true)
  expect endings.order == [:transfer, :flight, :room] and endings.any_past_budget
  expect Kind.all.map(kind => endings.has(kind)) == [true, false, true]
}

test "an offer is only useless if it came after another list had ended without its stay" {
  var endings = Endings.new(), table = OfferTable.new(0)
  (listed, lacking) = (offer(0, 0, 100), offer(1, 1, 100))
  _ = table.append(table.find_or_add_group(listed.stay), :flight, listed)
  endings.record(:flight, 5, is_past_budget: each(false, true))

  expect endings.could_match(table, listed.stay)
  expect not endings.could_match(table, lacking.stay)
  expect not endings.could_match(table, lacking.stay, arrival: 5)
  expect endings.could_match(table, lacking.stay, arrival: 4)
}
