// Compares every figure in the planning routes' replies with a plain model, on made-up companies.
import keys
import server/scenarios
import ./companies { enter_company }
import ./plain_plan { Company, Line, Need, Part }
import ./scene { conflict, manager, test_keys, with_catalog }

with scenarios
with Keys, keys.KeyChecks = test_keys()

fn thousandths(month: json.Node, name: Str) -> Int { month.at(name).decode<PartCount>().units }

fn lines_in(projection: json.Node) -> List<Line> {
  projection.at("months").items().map(month => Line {
    need: Need {
      month: month.at("month").decode<YearMonth>(),
      in_service: month.at("in_service").int(),
      retiring: month.at("retiring").int(),
      demand: thousandths(month, "demand"),
    },
    arrived: thousandths(month, "arrived"),
    expired: thousandths(month, "expired"),
    used: thousandths(month, "used"),
    shortage: thousandths(month, "shortage"),
    left: thousandths(month, "left"),
  })
}

fn check_rates(company: Company, part: Part) {
  reply = json.parse(manager().get("/parts/{part.id}/failure-rates").body)
  years = reply.at("rates").items().map(year => plain_plan.Year {
    days: year.at("handset_days").int(),
    repairs: year.at("repairs").int(),
    rate: year.at("repairs_per_handset_year").decode<Rate>().units,
  })

  expect years == company.years_of_age(part)
}

fn check_projection(company: Company, part: Part, needs: [Need]) {
  reply = json.parse(manager().get("/parts/{part.id}/projection").body)
  expect reply.at("as_of").text() == "{company.today}"
  expect reply.at("packs").int() == part.packs_to_come()
  expect lines_in(reply.root()) == company.project(part, needs, part.packs_to_come())

  trial = manager().get("/parts/{part.id}/projection?packs=5")
  if part.order is some(order) and not order.has_come {
    expect lines_in(json.parse(trial.body).root()) == company.project(part, needs, 5)
  } else {
    expect conflict(trial) == "no_offer"
  }
}

fn refusal(company: Company, part: Part) -> Text? {
  order = part.order else return "no_offer"
  if order.has_come { return "already_delivered" }
  if company.today > order.deadline { return "too_late" }
  if part.has_history() { none } else { "no_history" }
}

fn first_short_month(lines: [Line]) -> Text? {
  lines.first_where(line => line.shortage > 0).map(line => "{line.need.month}")
}

fn check_recommendation(company: Company, part: Part, needs: [Need]) {
  sent = manager().get("/parts/{part.id}/recommendation")
  if refusal(company, part) is some(code) {
    expect conflict(sent) == code
    return
  }

  reply = json.parse(sent.body)
  packs = company.fewest_packs(part, needs)
  lines = company.project(part, needs, packs)
  expect reply.at("projection").at("packs").int() == packs
  expect lines_in(reply.at("projection")) == lines
  expect reply.at("first_shortage").opt_text() == first_short_month(lines)
  if first_short_month(lines) is none {
    expect reply.at("packs").int() == packs
    expect reply.at("quantity").int() == packs * (part.order?.pack_size else 0)
  } else {
    expect sent.json_at("packs") == "null" and sent.json_at("quantity") == "null"
  }
}

test "the rates, the projection and the recommendation are the plain model's" (seed: u32) {
  with_catalog(() => {
    company = enter_company(seed)
    for part in company.parts {
      needs = company.needs(part)
      check_rates(company, part)
      check_projection(company, part, needs)
      check_recommendation(company, part, needs)
    }
  })
}
