// Records that can't settle what will happen. The figures still go by them, and the reply says so.
import json { Json }
import time { Date }
import ./records { Fleet, PartRecords }

pub type Caution =
  | plan_overdue(OverduePlan)
  | order_overdue(AboutPart)
  | no_history(AboutPart)
  | order_undecided(UndecidedOrder)

pub data OverduePlan { handsets: Int }
pub data AboutPart { part_id: Int }
pub data UndecidedOrder { part_id: Int, deadline: Date }
pub Caution is Json { tag = :member("code") }

pub fn about_plan(fleet: Fleet) -> List<Caution> {
  claim every caution: Caution { result.has(caution) == caution.is_true_of_plan(fleet) }

  handsets = fleet.in_service().count(phone => phone.retire_on < fleet.today)
  if handsets > 0 { [:plan_overdue(OverduePlan { handsets })] } else { [] }
}

// For figures that count that many `packs` of the part's last order.
fn about_part(today: Date, known: PartRecords, packs: Int) -> List<Caution> {
  claim every caution: Caution {
    result.has(caution) == caution.is_true_of_part(today, known, packs)
  }

  part = AboutPart { part_id: known.part.id.value }
  var found = List<Caution>()

  // While packs can still be bought, the date may be the very reason that the figures have none.
  if known.undelivered_order() is some(order)
      and order.delivery_on < today
      and (packs > 0 or order.is_open(today)) {
    found.push(:order_overdue(part))
  }

  if not known.has_history() { found.push(:no_history(part)) }
  found
}

// For a projection or a risk that counts that many `packs`.
pub fn about_figures(fleet: Fleet, known: PartRecords, packs: Int) -> List<Caution> {
  about_plan(fleet) + about_part(fleet.today, known, packs)
}

// For the warnings reply, which has no warning or alert for a part until its order is settled.
pub fn about_warnings(today: Date, known: PartRecords) -> List<Caution> {
  claim every caution: Caution {
    result.has(caution) == caution.is_true_of_warnings(today, known)
  }

  var found = about_part(today, known, known.packs_on_order())
  if known.order is some(order) and not order.is_settled(today) {
    found.push(:order_undecided(UndecidedOrder {
      part_id: known.part.id.value,
      deadline: order.deadline,
    }))
  }

  found
}

// ## What the claims mean

// It has each caution that applies, and no other.
pub spec fn is_candid(noted: [Caution], fleet: Fleet, known: PartRecords, packs: Int) -> Bool {
  every caution: Caution {
    noted.has(caution)
      == (caution.is_true_of_plan(fleet) or caution.is_true_of_part(fleet.today, known, packs))
  }
}

pub spec fn Caution.is_true_of_plan(self, fleet: Fleet) -> Bool {
  self is :plan_overdue(plan) and plan.handsets > 0 and plan.handsets == fleet.phones_overdue()
}

pub spec fn Caution.is_true_of_part(self, today: Date, known: PartRecords, packs: Int) -> Bool {
  match self {
    :plan_overdue(_) | :order_undecided(_) => false
    :order_overdue(about) => about.part_id == known.part.id.value
      and known.awaited() is some(order)
      and order.delivery_on < today
      and (packs > 0 or today <= order.deadline)
    :no_history(about) => about.part_id == known.part.id.value and known.repairs_counted() == 0
  }
}

pub spec fn Caution.is_true_of_warnings(self, today: Date, known: PartRecords) -> Bool {
  match self {
    :order_undecided(about) => about.part_id == known.part.id.value
      and known.awaited() is some(order)
      and order.packs is none
      and today <= order.deadline
      and about.deadline == order.deadline
    _ => @is_true_of_part(today, known, known.packs_awaited())
  }
}
