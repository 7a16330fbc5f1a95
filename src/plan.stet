// A plan: orders for anyone's crabs, which a player tries out or offers as a deal.
import ./bucket { Bucket }
import ./crab { Crab }
import ./orders { Order, Orders, objection }
import ./refusal { Refusal }

pub data Step { crab: Crab, order: Order }

pub type Plan = List<Step>

// Just the plan's orders, with every other crab gripping. One bad step refuses the whole plan.
pub fn checked_orders(bucket: Bucket, plan: [Step]) -> Orders {
  var orders = Orders()
  for at, step in plan {
    if plan[..at].any(earlier => earlier.crab == step.crab) {
      fail Refusal("{step.crab} is named twice.")
    }

    if objection(bucket, step.crab, step.order) is some(refusal) { fail refusal }
    orders.set(step.crab, step.order)
  }

  orders
}
