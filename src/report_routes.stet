// The routes that look back over the weeks that have closed, newest first.
import json { Json }
import server/http { Request, SignedIn }
import server/verbs { Verbs }
import ./bale { Crowns }
import ./order { Fault, Order }
import ./production { Costs, Delivery }
import ./recipe { Ingredient }
import ./state { database }
import ./views { RollView }

pub fn add_routes(edit router: http.Router<Text>) { router.read("GET /reports", list_reports) }

type PageSize = Int where 1 <= it <= 100
data Wanted is http.Query { from: Text = "", limit: PageSize = 10 }

data DeliveryView {
  order: Order,
  blend: List<Ingredient>,
  water_kg: Int,
  dirt_kg: Int,
  sludge_kg: Int,
  roll: RollView,
  faults: List<Fault>,
  paid: Crowns,
}

fn DeliveryView.new(delivery: Delivery) -> DeliveryView {
  Delivery { order, blend, water_kg, dirt_kg, roll, faults, paid } = delivery
  DeliveryView {
    order,
    blend,
    water_kg,
    dirt_kg,
    sludge_kg: roll.sludge_kg,
    roll: RollView(roll),
    faults,
    paid,
  }
}

data ReportView {
  week: Int,
  profit: Crowns,
  sales: Crowns,
  costs: Costs,
  rolls: List<DeliveryView>,
}

data ReportsView is Json { reports: List<ReportView>, next: Text? }

fn list_reports(caller: SignedIn<Text>, request: Request, wanted: Wanted) -> ReportsView {
  database.read(request, state => {
    rows = state.reports.all().under(caller.id).reversed()
    page = rows.page(wanted.from, wanted.limit, ((_, week), report) => ReportView {
      week,
      profit: report.profit(),
      sales: report.sales,
      costs: report.costs,
      rolls: report.deliveries.map(delivery => DeliveryView(delivery)),
    })

    ReportsView { reports: page.items, next: page.next }
  })
}
