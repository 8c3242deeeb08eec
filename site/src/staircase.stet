// Charts the bill against the size of the trim. It falls in steps, with a dot for each offer.
import ./chart_line { Tread, find_treads }
import ./offers { Offer }
import ./parcel { Parcel }
import ./trimming { look_ahead }
import ./units { Inches, Usd, dollars, inches }

const left = 62.0
const right = 342.0
const top = 14.0
const lowest_step = 196.0
const axis = 220.0

data Scale { reach: Inches, dearest: Usd, cheapest: Usd }

fn Scale.x(self, cut: Inches) -> F64 { (left + (right - left) * F64(cut) / F64(@reach)).round() }

fn Scale.y(self, price: Usd) -> F64 {
  if @dearest == @cheapest { return lowest_step }
  (top + (lowest_step - top) * F64(@dearest - price) / F64(@dearest - @cheapest)).round()
}

// Whole inches, spaced so that there are five at most.
fn Scale.ticks(self) -> List<Inches> {
  whole_inches = @reach.to_int(:down)
  gap = whole_inches / 5 + 1
  List.filled_by(whole_inches / gap + 1, i => Inches(i * gap))
}

fn Scale.point(self, cut: Inches, price: Usd) -> Text { "{@x(cut)},{@y(price)}" }

// The corners of each unbroken stretch of the line. A dot that stands alone has no stretch.
fn strokes(scale: Scale, treads: [Tread]) -> List<Text> {
  var stretches = List<List<Text>>()
  for i, tread in treads {
    if i == 0 or treads[i - 1].to < tread.from { stretches.push([]) }
    edit corners = stretches[stretches.size - 1]
    corners.push(scale.point(tread.from, tread.price))
    if tread.to > tread.from { corners.push(scale.point(tread.to, tread.price)) }
  }

  stretches.filter(corners => corners.size > 1).map(corners => corners.join(" "))
}

pub view Staircase(parcel: Parcel, bill: Usd?, offers: [Offer]) {
  first = offers.first() else return
  last = offers.last() else return
  scale = Scale {
    reach: first.trim.cut + look_ahead,
    dearest: bill else first.trim.price,
    cheapest: last.trim.price,
  }

  <svg
    class="staircase"
    viewBox="0 0 360 258"
    role="img"
    aria-label="A chart of the bill, which falls in steps to {dollars(scale.cheapest)}"
  >
    if scale.dearest != scale.cheapest { <PriceLine scale={scale} price={scale.dearest}/> }
    <PriceLine scale={scale} price={scale.cheapest}/>
    for tick in scale.ticks() {
      <line x1={scale.x(tick)} x2={scale.x(tick)} y1={top} y2={axis}/>
      <text class="cut" x={scale.x(tick)} y={axis + 15.0}>{inches(tick)}</text>
    }
    <text x={(left + right) / 2.0} y={axis + 34.0}>"Taken off one side"</text>
    for i, corners in strokes(scale, find_treads(parcel, bill, offers)) key i {
      <polyline points={corners}/>
    }
    for offer in offers key offer.trim.cut {
      <circle
        data-carrier={offer.carrier}
        cx={scale.x(offer.trim.cut)}
        cy={scale.y(offer.trim.price)}
        r={if offers.size > 20 { 2.5 } else { 4.5 }}
      />
    }
  </svg>
}

view PriceLine(scale: Scale, price: Usd) {
  <line x1={left} x2={right} y1={scale.y(price)} y2={scale.y(price)}/>
  <text class="price" x={left - 8.0} y={scale.y(price) + 4.0}>{dollars(price)}</text>
}
