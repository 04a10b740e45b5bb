// A part's chances of running out, and of its order being too few.
import json { Json }
import time { Date, YearMonth }
import ../cautions { Caution, is_candid }
import ../chances { Chance, Chances }
import ../forecast { Forecast }
import ../meaning { calendar_month }
import ../records { Fleet, PartRecords }
import ./refusals

pub data MonthRisk { month: YearMonth, run_out_percent: Chance }

pub data Risk {
  as_of: Date,
  packs: Int,
  cautions: List<Caution>,
  run_out_percent: Chance,
  too_few_percent: Chance?,  // None if no order is to come.
  months: List<MonthRisk>,
}

pub Risk is Json { writes_null = true }

// The chances with the packs that are on order, or with `trial_packs` in their place.
pub fn Risk.new(fleet: Fleet, known: PartRecords, trial_packs: Size?) -> Risk {
  claim fails
    == ((trial_packs is not none and known.awaited() is none) or known.repairs_counted() == 0)
  claim if succeeds {
    result.packs == (trial_packs else known.packs_awaited())
      and shows_risk(result, fleet, known, Chances(known.forecast(fleet)))
      and result.months.size == known.forecast(fleet).months.size
  }

  packs = refusals.packs_to_count(known, trial_packs)
  refusals.check_history(known)

  ahead = known.forecast(fleet)
  assess(fleet, known, ahead, Chances(ahead), packs)
}

pub fn assess(
  fleet: Fleet,
  known: PartRecords,
  ahead: Forecast,
  odds: Chances,
  packs: Int,
) -> Risk {
  proved require ahead.today == fleet.today
  claim result.packs == packs and shows_risk(result, fleet, known, odds)
  claim result.months.size == ahead.months.size

  months = List.filled_by(ahead.months.size, number => MonthRisk {
    month: ahead.months[number],
    run_out_percent: odds.run_out_by(number, packs),
  })

  Risk {
    as_of: ahead.today,
    packs,
    cautions: cautions.about_figures(fleet, known, packs),
    run_out_percent: months[months.size - 1].run_out_percent,
    too_few_percent: known.undelivered_order().map(_ => odds.too_few(packs)),
    months,
  }
}

// ## What the claims mean

// Every chance is the one that `odds` has for the packs shown.
pub spec fn shows_risk(shown: Risk, fleet: Fleet, known: PartRecords, odds: Chances) -> Bool {
  end = shown.months.size
  shown.as_of == fleet.today
    and is_candid(shown.cautions, fleet, known, shown.packs)
    and end >= 1
    and shown.run_out_percent == shown.months[end - 1].run_out_percent
    and (shown.too_few_percent is none) == (known.awaited() is none)
    and (if shown.too_few_percent is some(chance) {
      chance.units == odds.tenths_too_few(shown.packs)
    })
    and every month, line in shown.months {
      calendar_month(fleet.today, month) == line.month
        and line.run_out_percent.units == odds.tenths_run_out(month, shown.packs)
    }
}
