// Records that can't settle what will happen. The figures still go by them, and the reply says so.
import json { Json }
import time { Date }
import ./records { Fleet, PartRecords }

pub type Caution = plan_overdue(OverduePlan) | order_overdue(AboutPart) | no_history(AboutPart)
pub data OverduePlan { handsets: Int }
pub data AboutPart { part_id: Int }
pub Caution is Json { tag = :member("code") }

// ## What the claims mean

pub spec fn Caution.is_true_of_plan(self, fleet: Fleet) -> Bool {
  self is :plan_overdue(plan) and plan.handsets > 0 and plan.handsets == fleet.phones_overdue()
}

// The figures count that many `packs` of the part's last order.
pub spec fn Caution.is_true_of_part(self, today: Date, known: PartRecords, packs: Int) -> Bool {
  match self {
    :plan_overdue(_) => false
    :order_overdue(about) => about.part_id == known.part.id.value
      and packs > 0
      and known.awaited() is some(order)
      and order.delivery_on < today
    :no_history(about) => about.part_id == known.part.id.value and known.repairs_counted() == 0
  }
}
