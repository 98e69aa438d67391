// The routes that look back over the weeks that have closed, newest first.
import format
import json { Json }
import server/http { Request, SignedIn }
import server/verbs { Verbs }
import ./bale { Crowns }
import ./history { Tender }
import ./mill { BalesUsed }
import ./production { Costs }
import ./state { database }
import ./views { BidView, DeliveryView, Millimeters }

pub fn add_routes(edit router: http.Router<Text>) {
  router.read("GET /reports", list_reports)
  router.read("GET /history", list_weeks)
}

type PageSize = Int where 1 <= it <= 100
data Wanted is http.Query { from: Text = "", limit: PageSize = 10 }

data OutcomeView { bid: format.Flat<BidView>, won: Int }

data ReportView {
  week: Int,
  profit: Crowns,
  sales: Crowns,
  costs: Costs,
  rolls: List<DeliveryView>,
  bids: List<OutcomeView>,
}

data ReportsView is Json { reports: List<ReportView>, next: Text? }

fn list_reports(caller: SignedIn<Text>, request: Request, wanted: Wanted) -> ReportsView {
  database.read(request, state => {
    rows = state.reports.all().under(caller.id).reversed()
    page = rows.page(wanted.from, wanted.limit, ((_, week), report) => ReportView {
      week,
      profit: report.profit(),
      sales: report.sales,
      costs: report.costs,
      rolls: report.deliveries.map(delivery => DeliveryView(delivery)),
      bids: report.bids.map(each => OutcomeView {
        bid: format.Flat(BidView(each.bid)),
        won: each.won,
      }),
    })

    ReportsView { reports: page.items, next: page.next }
  })
}

data SupplyView { bales: Int, fiber_mm: Millimeters, strength: Int }

data WeekView {
  week: Int,
  rolls: Int,
  rejected: Int,
  bales_used: BalesUsed,
  supply: SupplyView,
  tenders: List<Tender>,
}

data HistoryView is Json { weeks: List<WeekView>, next: Text? }

fn list_weeks(_: SignedIn<Text>, request: Request, wanted: Wanted) -> HistoryView {
  database.read(request, state => {
    page = state.history.all()
      .reversed()
      .page(wanted.from, wanted.limit, (week, summary) => WeekView {
        week,
        rolls: summary.rolls,
        rejected: summary.rejected,
        bales_used: summary.used,
        supply: SupplyView {
          bales: summary.supply.bales,
          fiber_mm: views.mean_length(summary.supply.fiber),
          strength: summary.supply.fiber.without_fines().strength(),
        },
        tenders: summary.tenders,
      })

    HistoryView { weeks: page.items, next: page.next }
  })
}
