// A rate card as the editor holds it. A form merges another tab's changes to a list by its rows'
// keys, and a saved card's zones have none, so here each is given one.
import ./parcel { Zone }
import ./rate_card { RateCard, ZoneRate }

pub data ZoneRow { key zone: Zone, rate: ZoneRate }
pub type ZoneRows = List<ZoneRow> where it.size == Zone.all.size

// The rows stand in for the zones of `rest`, which stay at zero so that no two tabs differ on them.
pub data CardForm { rows: ZoneRows, rest: RateCard }

pub fn CardForm.new(card: RateCard) -> CardForm {
  // Opening a card and saving it changes nothing.
  claim result.card() == card

  CardForm {
    rows: Zone.all.map(zone => ZoneRow { zone, rate: card.rate(zone) }),
    rest: RateCard { ..card, zones: Zone.all.map(_ => ZoneRate { base: 0, per_pound: 0 }) },
  }
}

pub fn CardForm.card(self) -> RateCard { RateCard { ..@rest, zones: @rows.map(row => row.rate) } }
