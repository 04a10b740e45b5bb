import keys
import server/scenarios
import ../requests {
  assume, buy, get_projection, order_packs, put_terms, retire_on, salvage_from, take_delivery,
}
import ../scene { added, column, conflict, ok, test_keys }
import ../starts { with_two_phones }

with scenarios
with Keys, keys.KeyChecks = test_keys()

test "the projection follows the plan, the salvage and the aging of the stock" {
  with_two_phones(() => {
    ok(assume(2, `{"salvage_percent":50}`))
    added(buy(2, 100, "2026-01-01"))
    added(buy(2, 8, "2026-05-15"))
    expect column(get_projection(2), "in_service") == [2, 2, 1, 1]
    expect column(get_projection(2), "demand") == [3.1, 3, 1.55, 1.5]
    expect column(get_projection(2), "arrived") == [108, 0, 0.5, 0]
    expect column(get_projection(2), "expired") == [100, 0, 1.9, 0]
    expect column(get_projection(2), "used") == [3.1, 3, 0.5, 0]
    expect column(get_projection(2), "shortage") == [0, 0, 1.05, 1.5]
    expect column(get_projection(2), "left") == [4.9, 1.9, 0, 0]
  })
}

test "a retired phone's part counts once it's salvaged, and isn't expected again" {
  with_two_phones(() => {
    ok(assume(2, `{"salvage_percent":100}`))
    added(retire_on(1, "2027-03-01"))
    expect column(get_projection(2), "arrived") == [0, 0, 0, 0]
    added(salvage_from(1, 2))
    expect column(get_projection(2), "arrived") == [1, 0, 0, 0]
  })
}

test "an order counts until it's delivered, and then only what arrived does" {
  with_two_phones(() => {
    expect conflict(get_projection(2, packs: 1)) == "no_offer"
    ok(put_terms(2, deadline: "2027-03-15", delivery_on: "2027-04-01", pack_size: 3))
    ok(order_packs(2, 2))
    expect column(get_projection(2), "arrived") == [0, 6, 0, 0]
    expect column(get_projection(2, packs: 5), "arrived") == [0, 15, 0, 0]
    added(take_delivery(2, 5))
    expect column(get_projection(2), "arrived") == [5, 0, 0, 0]
  })
}
