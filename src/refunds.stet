// What a rerouting gives back, line by line.
import json { Json }
import ./fates { Reason }
import ./money { Cents }
import ./names { Id }

// One part that's declined or can't be delivered. `was_on` is its old flight or journey, and
// `flight` is the new flight that can't deliver it, if there is one.
pub data RefundLine {
  extra: Id,
  was_on: Id,
  cents: Cents,
  reason: Reason,
  flight: Id?,
  substitute: Id? = none,  // If this is given instead, the line is just for the difference.
}

internal fn RefundLine.difference(self) -> Cents {
  if @substitute is none { 0 } else { @cents }
}

// What one rerouting refunds of one purchase.
pub data Refund { purchase: Id, cents: Cents, lines: List<RefundLine> }

pub Refund is Json
