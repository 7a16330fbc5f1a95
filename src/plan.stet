// A plan: orders for anyone's crabs, which a player tries out or offers as a deal.
import ./bucket { Bucket }
import ./crab { Crab }
import ./orders { Order, Orders, is_allowed, objection }
import ./refusal { Refusal }

pub data Step { crab: Crab, order: Order }

pub type Plan = List<Step>

// Whether every order is allowed where its crab stands, and no crab is named twice.
pub spec fn is_playable(bucket: Bucket, plan: [Step]) -> Bool {
  opaque
  every at, step in plan {
    bucket.holds(step.crab)
      and is_allowed(bucket, step.crab, step.order)
      and every earlier in 0..at { plan[earlier].crab != step.crab }
  }
}

// Why a plan is refused, if it is.
pub fn first_objection(bucket: Bucket, plan: [Step]) -> Refusal? {
  claim (result is none) == is_playable(bucket, plan)

  for at, step in plan {
    if plan[..at].any(earlier => earlier.crab == step.crab) {
      return Refusal("{step.crab} is named twice.")
    }

    if objection(bucket, step.crab, step.order) is some(refusal) { return refusal }
  }

  none
}

// Just the plan's orders, with every other crab gripping.
pub fn orders_of(plan: [Step]) -> Orders {
  claim every crab: Crab {
    if any step in plan { step.crab == crab } {
      any step in plan { step.crab == crab and step.order == result.given_to(crab) }
    } else {
      result.given_to(crab) is :grip
    }
  }

  var orders = Orders()
  for step in plan { orders.set(step.crab, step.order) }
  orders
}
