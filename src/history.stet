// The region's public record, which sets the mills' use of fresh pulp beside the supply it leaves.
import ./bale { Crowns }
import ./fiber { Fiber }
import ./market { Market, Offer }
import ./mill { BalesUsed }
import ./production { Report }

// The wastepaper that was on sale once the week had closed. Everyone sees this, so it counts each
// lot at its dealer's usual water and dirt, and not at the real ones.
pub data Supply { bales: Int, fiber: Fiber }

pub fn Supply.of(market: Market) -> Supply {
  var supply = Supply { bales: 0, fiber: Fiber {} }
  for offer in market.offers {
    label = offer.lot.label
    usual = bale.press(label.mix, label.brightness, label.dealer.usual_impurities())
    supply.bales += offer.bales
    supply.fiber = supply.fiber.plus(usual.fiber.share(offer.bales, 1))
  }

  supply
}

// How one lot's tender went. It names no mill, and says nothing of the bids that won no bales.
pub data Tender { lot: Text, bales: Int, sold: Int, lowest_price: Crowns? }

fn Tender.of(offer: Offer, reports: [Report]) -> Tender {
  lot = offer.lot.label.id
  winners =
    reports.flat_map(report => report.bids.filter(each => each.bid.lot == lot and each.won > 0))
  Tender {
    lot,
    bales: offer.bales,
    sold: winners.sum(each => each.won),
    lowest_price: winners.map(each => Int(each.bid.price)).min(),
  }
}

pub data WeekSummary {
  rolls: Int,
  rejected: Int,
  used: BalesUsed,
  supply: Supply,
  tenders: List<Tender> = [],
}

// `tendered` is as it was before the close, and `market` as it is after.
pub fn WeekSummary.new(reports: [Report], tendered: [Offer], market: Market) -> WeekSummary {
  deliveries = reports.flat_map(report => report.deliveries)
  var used = BalesUsed {}
  for report in reports { used.add(report.bales_used()) }

  WeekSummary {
    rolls: deliveries.size,
    rejected: deliveries.count(delivery => not delivery.faults.is_empty()),
    used,
    supply: Supply.of(market),
    tenders: tendered.map(offer => Tender.of(offer, reports)).sorted_by(tender => tender.lot[..]),
  }
}
