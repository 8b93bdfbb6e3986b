// What the passenger paid for, and what has become of each cent.
import json { Json }
import ./money { Cents, is_share }
import ./names { Id }

// One extra as it was sold. Two bags are two items. `on` is a journey for an extra that applies per
// journey, and otherwise a flight. `list_cents` is its price outside any package.
pub data Item { extra: Id, on: Id, list_cents: Cents }

pub type Items = List<Item> where not it.is_empty(), "needs at least one item"

// One payment, for a single extra or for a package.
pub data Purchase { id: Id, paid_cents: Cents, items: Items }

pub Purchase is Json

// One item of a purchase, with its share of the payment.
pub type Portion {
  pub readonly extra: Id,
  pub readonly cents: Cents,
  pub readonly used_cents: Cents,
  pub readonly refunded_cents: Cents,
  pub readonly held: Map<Id, Cents>,  // What's still to be delivered, by its flight or journey.
}
  // Each cent is in exactly one state.
  claim @cents == @used_cents + @refunded_cents + @held.values().sum()

pub Portion is Json

// The record of a purchase, which the app keeps from one rerouting to the next.
pub type Account {
  pub readonly purchase: Id,
  pub readonly paid_cents: Cents,
  pub readonly portions: List<Portion>,
}
  claim @paid_cents == @portions.sum(portion => portion.cents)

pub Account is Json

// Shares the payment among the items by their list prices, so each gets the same discount.
pub fn Account.open(purchase: Purchase) -> Account {
  claim result.purchase == purchase.id and result.paid_cents == purchase.paid_cents
  claim result.portions.size == purchase.items.size
  claim every i, portion in result.portions { is_as_sold(portion, purchase, purchase.items[i]) }

  prices = money.split(purchase.paid_cents, purchase.weights())
  portions = List.filled_by(prices.size, i => Portion.new(purchase.items[i], prices[i]))
  Account { purchase: purchase.id, paid_cents: purchase.paid_cents, portions }
}

// Whether `portion` is the item, still to be delivered, at the purchase's discount.
pub spec fn is_as_sold(portion: Portion, purchase: Purchase, item: Item) -> Bool {
  list_total = purchase.items.sum(each => each.list_cents)
  portion.extra == item.extra
    and portion.held.get(item.on) == portion.cents
    and portion.used_cents == 0
    and portion.refunded_cents == 0
    and if list_total > 0 {
      is_share(portion.cents, purchase.paid_cents, item.list_cents, list_total)
    } else {
      is_share(portion.cents, purchase.paid_cents, 1, purchase.items.size)
    }
}

// If nothing has a list price, the items count equally.
fn Purchase.weights(self) -> List<Int> {
  has_prices = @items.any(item => item.list_cents > 0)
  @items.map(item => if has_prices { item.list_cents } else { 1 })
}

fn Portion.new(item: Item, cents: Cents) -> Portion {
  var held = Map<Id, Cents>()
  held[item.on] = cents
  Portion { extra: item.extra, cents, used_cents: 0, refunded_cents: 0, held }
}
