// Compares every figure in the planning routes' replies with a plain model, on made-up companies.
import json
import keys
import random
import time { Date, YearMonth }
import server/scenarios
import ./chances { Chance }
import ./companies { enter_company }
import ./early_retirement { Retirement }
import ./plain_plan { Company, Line, Need, Part }
import ./reports/recommendation { Recommendation }
import ./reports/stock_projection { PartCount }
import ./reports/stock_risk { Risk }
import ./reports/warnings { Warning, Warnings }
import ./requests { buy, get_recommendation, get_risk, get_warnings }
import ./samples { days_after, next_day }
import ./scene { added, conflict, manager, test_keys }
import ./starts { with_catalog }
import ./wear { Rate }

with scenarios
with Keys, keys.KeyChecks = test_keys()

fn thousandths(month: json.Node, name: Str) -> Int { month.at(name).decode<PartCount>().units }

fn lines_in(projection: json.Node) -> List<Line> {
  projection.at("months").items().map(month => Line {
    month: month.at("month").decode<YearMonth>(),
    in_service: month.at("in_service").int(),
    retiring: month.at("retiring").int(),
    demand: thousandths(month, "demand"),
    arrived: thousandths(month, "arrived"),
    expired: thousandths(month, "expired"),
    used: thousandths(month, "used"),
    shortage: thousandths(month, "shortage"),
    left: thousandths(month, "left"),
  })
}

fn cautions_in(reply: json.Node) -> List<plain_plan.Caution> {
  reply.at("cautions").decode<List<plain_plan.Caution>>()
}

fn check_rates(company: Company, part: Part) {
  reply = json.parse(manager().get("/parts/{part.id}/failure-rates").body)
  years = reply.at("rates").items().map(year => plain_plan.Year {
    days: year.at("handset_days").int(),
    repairs: year.at("repairs").int(),
    rate: year.at("repairs_per_handset_year").decode<Rate>().units,
  })

  expect years == company.years_of_age(part)
}

fn check_projection(company: Company, part: Part, needs: [Need]) {
  reply = json.parse(manager().get("/parts/{part.id}/projection").body)
  expect reply.at("as_of").text() == "{company.today}"
  expect reply.at("packs").int() == part.packs_to_come()
  expect lines_in(reply.root()) == company.project(part, needs, part.packs_to_come())
  expect cautions_in(reply.root())
    == company.cautions(part.model_id, [(part, part.packs_to_come())])

  trial = manager().get("/parts/{part.id}/projection?packs=5")
  if part.order is some(order) and not order.has_come {
    tried = json.parse(trial.body)
    expect lines_in(tried.root()) == company.project(part, needs, 5)
    expect cautions_in(tried.root()) == company.cautions(part.model_id, [(part, 5)])
  } else {
    expect conflict(trial) == "no_offer"
  }
}

fn refusal(company: Company, part: Part) -> Text? {
  order = part.order else return "no_offer"
  if order.has_come { return "already_delivered" }
  if company.today > order.deadline { return "too_late" }
  if part.has_history() { none } else { "no_history" }
}

fn first_short_month(lines: [Line]) -> Text? {
  lines.first_where(line => line.shortage > 0).map(line => "{line.month}")
}

fn check_recommendation(company: Company, part: Part, needs: [Need]) {
  sent = get_recommendation(part.id)
  if refusal(company, part) is some(code) {
    expect conflict(sent) == code
    return
  }

  reply = json.parse(sent.body)
  packs = company.fewest_packs(part, needs)
  lines = company.project(part, needs, packs)
  expect reply.at("projection").at("packs").int() == packs
  expect lines_in(reply.at("projection")) == lines
  expect cautions_in(reply.at("projection")) == company.cautions(part.model_id, [(part, packs)])
  expect reply.at("first_shortage").opt_text() == first_short_month(lines)
  if first_short_month(lines) is none {
    expect reply.at("packs").int() == packs
    expect reply.at("quantity").int() == packs * (part.order?.pack_size else 0)
  } else {
    expect sent.json_at("packs") == "null" and sent.json_at("quantity") == "null"
  }
}

test "the rates, the projection and the recommendation are the plain model's" (seed: u32) {
  with_catalog(() => {
    company = enter_company(seed)
    for part in company.parts {
      needs = company.needs(part)
      check_rates(company, part)
      check_projection(company, part, needs)
      check_recommendation(company, part, needs)
    }
  })
}

// ## Warnings

fn Part.is_settled(self, today: Date) -> Bool {
  @order is some(order) and (order.packs is not none or today > order.deadline)
}

fn Company.lines(self, part: Part) -> List<Line> {
  @project(part, @needs(part), part.packs_to_come())
}

// What falls in this month, or in one that begins before the order arrives.
fn Company.unavoidable_shortage(self, part: Part, lines: [Line]) -> Int {
  due = if part.order is some(order) and part.packs_to_come() > 0 {
    order.due(@today)
  } else {
    @today
  }

  too_soon = lines.filter(line => line.month.first_day() <= @today or line.month.first_day() < due)
  too_soon.sum(line => line.shortage)
}

fn Company.following(self, retirements: [Retirement]) -> Company {
  var company = copy self
  for early in retirements {
    company.phones[early.handset_id - 1].planned = early.retire_on
  }

  company
}

fn check_retirements(company: Company, part: Part, retirements: [Retirement], unavoidable: Int) {
  after = company.following(retirements).lines(part)
  expect after.sum(line => line.shortage) == unavoidable
  expect company.unavoidable_shortage(part, after) == unavoidable
  expect retirements.map(early => (early.retire_on, early.instead_of)).is_sorted()

  for at, early in retirements {
    phone = company.phones[early.handset_id - 1]
    expect phone.model_id == part.model_id and early.instead_of == phone.planned
    expect company.today <= early.retire_on < phone.planned
    expect early.retire_on == early.retire_on.year_month().last_day()

    // The month after would still be short without the last phone that goes for it.
    if retirements.get(at + 1)?.retire_on != early.retire_on {
      month = next_day(early.retire_on).year_month()
      lines = company.following(retirements[..at]).lines(part)
      expect lines.any(line => line.month == month and line.shortage > 0)
    }
  }
}

// Returns the retirements that each of the model's warnings asks for.
fn check_warnings(company: Company, model_id: Int) -> List<List<Retirement>> {
  reply = json.parse(get_warnings(model_id).body)
  expect cautions_in(reply.root()) == company.cautions_with_warnings(model_id)

  listed = json.parse(manager().get("/handsets?overdue=true&model_id={model_id}&limit=200").body)
  expect listed.at("items").items().map(handset => handset.at("id").int())
    == company.overdue_phones(model_id).map(phone => phone.id)

  warnings = reply.at("warnings").decode<List<Warning>>()
  short_parts = company.parts.filter(part => {
    part.model_id == model_id
      and part.is_settled(company.today)
      and first_short_month(company.lines(part)) is not none
  })

  expect warnings.map(warning => warning.part_id) == short_parts.map(part => part.id)
  for at, warning in warnings {
    part = short_parts[at]
    lines = company.lines(part)
    expect first_short_month(lines) == "{warning.first_shortage}"
    expect warning.shortage.units == lines.sum(line => line.shortage)
    expect warning.unavoidable_shortage.units == company.unavoidable_shortage(part, lines)
    expect warning.can_still_order
      == (refusal(company, part) is none or refusal(company, part) == "no_history")
    check_retirements(company, part, warning.retirements, warning.unavoidable_shortage.units)
  }

  warnings.map(warning => warning.retirements)
}

test "following one part's warning after another ends every shortage that can be" (seed: u32) {
  with_catalog(() => {
    var company = enter_company(seed)
    for model_id in [1, 2] {
      // Each round brings some retirements forward, so this ends.
      while check_warnings(company, model_id).first_where(asked => not asked.is_empty())
          is some(asked) {
        body = json.object().put("retirements", asked).finish()
        expect manager().patch("/retirement-plan", body).status() == 204
        company = company.following(asked)
      }
    }
  })
}

// ## Chances

fn risk_of(part: Part, packs: Int? = none) -> Risk {
  json.decode<Risk>(get_risk(part.id, packs).body)
}

const plain_futures = 3000

// Both are estimates. They may differ by six standard errors, and by a few futures near 0 or 100.
fn agrees(shown: Chance, futures: Int) -> Bool {
  (served, plain) = (F64(shown) / 100.0, F64(futures) / F64(plain_futures))
  middle = (served + plain) / 2.0
  variance = middle * (1.0 - middle) * (1.0 / F64(plain_futures) + 1.0 / 25_000.0)
  (served - plain).abs() <= 6.0 * variance.sqrt() + 0.002
}

test "the chances are the plain model's" (seed: u32) {
  set_time_limit(120s)
  with_catalog(() => {
    company = enter_company(seed)
    var rng = random.stream(seed, 1)
    for part in company.parts {
      if not part.has_history() {
        expect conflict(get_risk(part.id)) == "no_history"
        continue
      }

      // The chances are furthest from 0 and 100 around the packs that would be recommended.
      needs = company.needs(part)
      trial: Int? = if part.is_to_come() { company.fewest_packs(part, needs) } else { none }
      (risk, packs) = (risk_of(part, trial), trial else 0)
      expect risk.as_of == company.today and risk.packs == packs
      expect json.encode(risk.cautions)
        == json.encode(company.cautions(part.model_id, [(part, packs)]))
      expect risk.months.map(line => line.month) == needs.map(need => need.month)

      tally = company.try_futures(edit rng, part, packs, plain_futures)
      for at, line in risk.months { expect agrees(line.run_out_percent, tally.run_out_by[at]) }
      expect agrees(risk.run_out_percent, tally.run_out_by[needs.size - 1])
      expect (risk.too_few_percent is not none) == part.is_to_come()
      expect agrees(risk.too_few_percent else 0, tally.too_few)
    }
  })
}

fn is_no_higher(risk: Risk, other: Risk) -> Bool {
  risk.run_out_percent <= other.run_out_percent
    and (risk.too_few_percent else 0) <= (other.too_few_percent else 0)
    and every at, line in risk.months { line.run_out_percent <= other.months[at].run_out_percent }
}

fn check_safe_order(part: Part) {
  advice = json.decode<Recommendation>(get_recommendation(part.id).body)
  expect advice.risk == risk_of(part, advice.projection.packs)
  expect (advice.safe_order is none) == (part.max_risk_percent is none)

  safe = advice.safe_order else return
  limit = Chance.units(10 * (part.max_risk_percent else 0))
  expect safe.risk == risk_of(part, safe.packs) and is_no_higher(safe.risk, advice.risk)
  expect safe.quantity == safe.packs * (part.order?.pack_size else 0)
  expect safe.packs >= advice.projection.packs
  expect safe.risk.too_few_percent is some(chance) and chance <= limit
  if safe.packs > advice.projection.packs {
    fewer = risk_of(part, safe.packs - 1)
    expect fewer.too_few_percent is some(higher) and higher > limit
    expect is_no_higher(safe.risk, fewer)
  }
}

// The part's id, its chance and the first month that's above its limit.
fn Company.alert_for(self, part: Part) -> (Int, Chance, YearMonth)? {
  limit = Chance.units(10 * try part.max_risk_percent)
  if not part.has_history() or not part.is_settled(@today) { return none }
  risk = risk_of(part)
  if risk.run_out_percent <= limit { return none }
  within = risk.months.count(line => line.run_out_percent <= limit)
  (part.id, risk.run_out_percent, risk.months[within].month)
}

test "safe orders and alerts go by what the risk route shows" (seed: u32) {
  set_time_limit(120s)
  with_catalog(() => {
    company = enter_company(seed)
    for part in company.parts {
      if refusal(company, part) is none { check_safe_order(part) }
    }

    for model_id in [1, 2] {
      reply = json.decode<Warnings>(get_warnings(model_id).body)
      parts = company.parts.filter(part => part.model_id == model_id)
      expect reply.at_risk.map(entry => (entry.part_id, entry.run_out_percent, entry.from))
        == parts.filter_map(part => company.alert_for(part))
    }
  })
}

test "expired spares change no chance" (seed: u32, days_ago: u8) {
  set_time_limit(120s)
  with_catalog(() => {
    company = enter_company(seed)
    use_by = days_after(company.today, -1 - Int(days_ago))
    for part in company.parts.filter(part => part.has_history()) {
      before = risk_of(part)
      added(buy(part.id, 50, "2025-01-01", use_by: "{use_by}"))
      expect risk_of(part) == before
    }
  })
}
