// What was sold, and what each item of a package cost.
import json { Json }
import ./money { Cents, is_share }
import ./names { Id }

// One extra as it was sold. Two bags are two items. `on` is a journey for an extra that applies per
// journey, and otherwise a flight. `list_cents` is its price outside any package.
pub data Item { extra: Id, on: Id, list_cents: Cents }

pub type Items = List<Item> where not it.is_empty(), "needs at least one item"

// One payment, for a single extra or for a package.
pub data Purchase { id: Id, paid_cents: Cents, items: Items }

pub Purchase is Json

// Shares the payment among the items by their list prices, so each gets the same discount.
internal fn Purchase.discounted_prices(self) -> List<Cents> {
  claim result.size == @items.size and result.sum() == @paid_cents
  claim every i, item in @items { is_discounted(result[i], item, self) }

  // If nothing has a list price, the items count equally.
  if @items.all(item => item.list_cents == 0) {
    return money.split(@paid_cents, List.filled(@items.size, 1))
  }

  money.split(@paid_cents, @items.map(item => item.list_cents))
}

pub spec fn is_discounted(cents: Int, item: Item, purchase: Purchase) -> Bool {
  list_total = purchase.items.sum(each => each.list_cents)
  if list_total > 0 {
    is_share(cents, purchase.paid_cents, item.list_cents, list_total)
  } else {
    is_share(cents, purchase.paid_cents, 1, purchase.items.size)
  }
}
