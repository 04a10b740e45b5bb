// Reads what's known about a part, and gives it to the planning code.
import sql { Row }
import time { Date }
import server/db { Tx }
import server/row_ids { Id }
import ./access { Models }
import ./catalog { Part }
import ./forecast { Forecast, Phone, Spares }
import ./inputs
import ./meaning { Facts, Situation, OfferFacts }
import ./orders { LastOrder }
import ./stock { dated_lots }
import ./wear { Ages, Rates }

data Career is Row { id: Int, in_service_on: Date, planned_retirement: Date, retired_on: Date? }

// Every handset of one model, including the retired ones.
pub type Fleet { pub readonly today: Date, careers: List<Career> }

pub fn read_fleet(edit tx: Tx, model_id: Id<Models>) -> Fleet {
  careers = tx.all<Career>("""
    select id, in_service_on, planned_retirement, retired_on
    from {access.handsets()} where model_id = {model_id}
    """)

  // Around midnight, another copy of the server may have begun the next day before this one.
  today = inputs.today()
  latest = careers.map(career => career.in_service_on).max() else today
  Fleet { today: max(today, latest), careers }
}

pub fn Fleet.in_service(self) -> List<Phone> {
  @careers.filter(career => career.retired_on is none).map(career => {
    Phone {
      id: career.id,
      in_service_on: career.in_service_on,
      retire_on: career.planned_retirement,
    }
  })
}

// A part's repairs, which have been recorded `since` that day, or with none, from the start.
pub type History { since: Date?, repair_ages: List<Size> }

pub fn read_history(edit tx: Tx, part: Part) -> History {
  var repairs = access.repairs().where("part_id = {part.id}")
  if part.history_from() is some(day) { repairs = repairs.where("fitted_on >= {day}") }
  repair_ages = tx.all<Size>("""
    select repair.fitted_on - handset.in_service_on
    from {repairs} join {access.handsets()} on handset.id = repair.handset_id
    """)
  History { since: part.history_from(), repair_ages }
}

pub type PartRecords {
  pub readonly part: Part,
  pub readonly order: LastOrder?,
  history: History,
  stock: List<Spares>,
}

pub fn read_part(edit tx: Tx, part: Part) -> PartRecords {
  history = read_history(edit tx, part)
  stock = tx.all<Spares>("""
    select sum(remaining)::bigint as quantity, use_by
    from {dated_lots()} where part_id = {part.id} and remaining > 0 group by use_by
    """)
  PartRecords { part, order: orders.find(edit tx, part.id), history, stock }
}

pub fn read_discontinued_parts(edit tx: Tx, model_id: Id<Models>) -> List<PartRecords> {
  parts = tx.all<Part>("""
    select part.* from {access.parts()} join {access.orders()} on last_order.part_id = part.id
    where part.model_id = {model_id} order by part.id
    """)
  parts.map(part => read_part(edit tx, part))
}

pub fn PartRecords.has_history(self) -> Bool { not @history.repair_ages.is_empty() }

pub fn History.rates(self, fleet: Fleet) -> Rates {
  watched = fleet.careers.filter_map(career => career.ages_watched(@since, fleet.today))
  Rates(watched, @repair_ages)
}

// Days from before repairs were recorded would make the part look better than it is.
fn Career.ages_watched(self, history_from: Date?, today: Date) -> Ages? {
  first_day = max(@in_service_on, history_from else @in_service_on)
  last_day = @retired_on else today
  if last_day < first_day { return none }
  Ages.between(@in_service_on, first_day, last_day)
}

pub fn PartRecords.rates(self, fleet: Fleet) -> Rates { @history.rates(fleet) }

// Every reply that looks ahead starts here. It's slow for a large fleet, so keep the result.
pub fn PartRecords.forecast(self, fleet: Fleet) -> Forecast {
  claim result.situation() == @situation(fleet, @rates(fleet))

  var ahead = Forecast(fleet.today, @part.assumptions(), @rates(fleet), fleet.in_service(), @stock)
  if @undelivered_order() is some(order) { ahead.set_offer(order.pack_size, order.delivery_on) }
  ahead
}

// An order that has been delivered is in the stock, and mustn't be counted again.
pub fn PartRecords.undelivered_order(self) -> LastOrder? {
  order = try @order
  if order.is_delivered() { none } else { order }
}

pub fn PartRecords.packs_on_order(self) -> Size { @undelivered_order()?.packs else 0 }

// ## What the claims mean by these records

pub spec fn PartRecords.situation(self, fleet: Fleet, rates: Rates) -> Situation {
  phones = fleet.careers.filter(career => career.retired_on is none).map(career => {
    Phone {
      id: career.id,
      in_service_on: career.in_service_on,
      retire_on: career.planned_retirement,
    }
  })

  assumptions = @part.details.value.assumptions
  facts = Facts { today: fleet.today, assumptions, rates, phones, stock: @stock }
  Situation { facts, offer: @offer_facts(facts) }
}

spec fn PartRecords.offer_facts(self, facts: Facts) -> OfferFacts {
  order = @awaited() else return meaning.no_offer()
  facts.offer(order.pack_size, order.delivery_on)
}

pub spec fn PartRecords.awaited(self) -> LastOrder? {
  if @order is some(order) and order.lot_id is none { order } else { none }
}

pub spec fn PartRecords.packs_awaited(self) -> Int { @awaited()?.packs else 0 }

pub spec fn PartRecords.has_settled_order(self, today: Date) -> Bool {
  @order is some(order)
    and (order.packs is not none or order.lot_id is not none or today > order.deadline)
}

pub spec fn PartRecords.repairs_counted(self) -> Int { @history.repair_ages.size }

pub spec fn Fleet.phones_overdue(self) -> Int {
  @careers.count(career => career.retired_on is none and career.planned_retirement < @today)
}
