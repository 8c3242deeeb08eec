// The geometry of a box seen from one corner, scaled to fill its picture.
import ./parcel { Carton, Edge }
import ./trimming { Trim }
import ./units { Inches }

pub const picture_width = 400.0
pub const picture_height = 250.0

// The margins hold the sides' labels.
const side_margin = 68.0
const top_margin = 8.0
const bottom_margin = 28.0

// A place in the box, in inches along its length, across its width and up its height.
pub data Spot { along: F64, across: F64, up: F64 }

pub fn Spot.new(along: F64, across: F64, up: F64) -> Spot { Spot { along, across, up } }

// The part of a box between two opposite corners.
pub data Block { from: Spot, to: Spot }

pub fn whole(box: Carton) -> Block {
  Block { from: Spot(0.0, 0.0, 0.0), to: Spot(F64(box.length), F64(box.width), F64(box.height)) }
}

// What a trim takes off. It's always at an end that faces the viewer.
pub fn offcut(box: Carton, edge: Edge, cut: Inches) -> Block {
  kept = F64(box.side(edge) - cut)
  from = match edge {
    :length => Spot(kept, 0.0, 0.0)
    :width => Spot(0.0, kept, 0.0)
    :height => Spot(0.0, 0.0, kept)
  }

  Block { ..whole(box), from }
}

// Where goods of this size lie: in the middle of what the trim would leave, with their longest side
// along its longest, and so on.
pub fn packed(size: Carton, box: Carton, trim: Trim?) -> Block {
  var room = Edge.all.map(edge => Inches(box.side(edge)))
  if trim is some(made) { room[Int(made.edge)] -= made.cut }

  var from = [0.0; 3], to = [0.0; 3]
  for rank, axis in [0, 1, 2].sorted_by(axis => -room[axis]) {
    side = size.side(Edge.all[rank])
    from[axis] = F64(room[axis] - side) / 2.0
    to[axis] = F64(room[axis] + side) / 2.0
  }

  Block { from: Spot(from[0], from[1], from[2]), to: Spot(to[0], to[1], to[2]) }
}

pub type Face = top | front | flank

fn Block.corners(self, face: Face) -> List<Spot> {
  (from, to) = (@from, @to)
  match face {
    :top => [
      to,
      Spot { ..to, along: from.along },
      Spot { ..from, up: to.up },
      Spot { ..to, across: from.across },
    ]
    :front => [
      to,
      Spot { ..to, along: from.along },
      Spot { ..from, across: to.across },
      Spot { ..to, up: from.up },
    ]
    :flank => [
      to,
      Spot { ..to, across: from.across },
      Spot { ..from, along: to.along },
      Spot { ..to, up: from.up },
    ]
  }
}

pub data Point { x: F64, y: F64 }

fn flatten(spot: Spot) -> Point {
  Point {
    x: spot.along * 0.85 - spot.across * 0.6,
    y: spot.along * 0.24 + spot.across * 0.36 - spot.up * 0.9,
  }
}

pub type Camera { scale: F64, origin: Point }

pub fn Camera.new(box: Carton) -> Camera {
  far = whole(box).to
  left = flatten(Spot(0.0, far.across, 0.0)).x
  right = flatten(Spot(far.along, 0.0, 0.0)).x
  top = flatten(Spot(0.0, 0.0, far.up)).y
  bottom = flatten(Spot(far.along, far.across, 0.0)).y

  room = picture_height - top_margin - bottom_margin
  scale = min((picture_width - 2.0 * side_margin) / (right - left), room / (bottom - top))
  x = (picture_width - (left + right) * scale) / 2.0
  y = top_margin + (room - (top + bottom) * scale) / 2.0
  Camera { scale, origin: Point { x, y } }
}

pub fn Camera.place(self, spot: Spot) -> Point {
  flat = flatten(spot)
  Point { x: @origin.x + flat.x * @scale, y: @origin.y + flat.y * @scale }
}

// One face of a block, as a polygon's points.
pub fn Camera.outline(self, block: Block, face: Face) -> Text {
  points = block.corners(face).map(corner => @place(corner))
  points.map(point => "{point.x.to_fixed(1)},{point.y.to_fixed(1)}").join(" ")
}
