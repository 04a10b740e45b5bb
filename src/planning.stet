// The routes that look ahead. Each reads its records at one moment, and gives its connection back
// before it computes. Each reply has a module in reports/, and is worked out afresh every time.
import server/db
import server/http
import server/row_ids { Id }
import server/verbs { Verbs }
import ./access { Models, Parts, User }
import ./catalog
import ./orders { Packs }
import ./records { Fleet, PartRecords }
import ./reports/failure_rates { FailureRates }
import ./reports/recommendation { Recommendation }
import ./reports/stock_projection { Projection }
import ./reports/stock_risk { Risk }
import ./reports/warnings { Warnings }

pub fn add_routes(edit router: http.Router<Text>) {
  router.with(http.Options { cpu: 10s }, group => {
    group.read("GET /parts/:id/failure-rates", show_failure_rates)
    group.read("GET /parts/:id/projection", show_projection)
    group.read("GET /parts/:id/risk", show_risk)
    group.read("GET /parts/:id/recommendation", show_recommendation)

    // Each of a large fleet's parts may take seconds, so the usual 30 wouldn't do for many of them.
    group.with(http.Options { time_limit: 10m }, slow => {
      slow.read("GET /models/:id/warnings", show_warnings)
    })
  })
}

fn read_records(id: Id<Parts>) -> (Fleet, PartRecords) {
  db.snapshot(tx => {
    part = catalog.find_part(edit tx, id)
    (records.read_fleet(edit tx, part.model_id), records.read_part(edit tx, part))
  })
}

fn show_failure_rates(_: User, request: http.Request, id: Id<Parts>) -> FailureRates {
  (fleet, history) = db.snapshot(tx => {
    part = catalog.find_part(edit tx, id)
    (records.read_fleet(edit tx, part.model_id), records.read_history(edit tx, part))
  })

  request.compute(() => FailureRates(fleet, history))
}

data Trial is http.Query { packs: Packs? = none }

fn show_projection(_: User, request: http.Request, id: Id<Parts>, trial: Trial) -> Projection {
  (fleet, known) = read_records(id)
  request.compute(() => Projection(fleet, known, trial.packs))
}

fn show_risk(_: User, request: http.Request, id: Id<Parts>, trial: Trial) -> Risk {
  (fleet, known) = read_records(id)
  request.compute(() => Risk(fleet, known, trial.packs))
}

fn show_recommendation(_: User, request: http.Request, id: Id<Parts>) -> Recommendation {
  (fleet, known) = read_records(id)
  request.compute(() => Recommendation(fleet, known))
}

fn show_warnings(_: User, request: http.Request, id: Id<Models>) -> Warnings {
  (fleet, parts) = db.snapshot(tx => {
    model = catalog.find_model(edit tx, id)
    (records.read_fleet(edit tx, model.id), records.read_discontinued_parts(edit tx, model.id))
  })

  request.compute(() => Warnings(fleet, parts))
}
