// Draws the box in proportion, with the goods inside and the slice that a trim would take off.
import ./goods { Goods }
import ./parcel { Carton, Edge }
import ./projection {
  Block, Camera, Face, Spot, offcut, packed, picture_height, picture_width, whole,
}
import ./trimming { Trim }
import ./units { inches, plain }

pub view BoxPicture(box: Carton, goods: Goods?, trim: Trim?) {
  live camera = Camera(box)
  live held: Carton? = if goods is some(given) and given.fits_with_padding(box) {
    given.size
  } else {
    none
  }

  live contents = @held.map(size => ", holding goods of {size.text()}") else ""

  <svg
    viewBox="0 0 {picture_width} {picture_height}"
    role="img"
    aria-label="A box of {box.text()}{@contents}"
  >
    if @held is some(size) {
      <FarWalls camera={@camera} corner={whole(box).to}/>
      <g class="goods"><Faces camera={@camera} block={packed(size, box, trim)}/></g>
    }
    <g class="cardboard" class.see-through={@held is not none}>
      <Faces camera={@camera} block={whole(box)}/>
    </g>
    if @held is none { <Wrapping camera={@camera} corner={whole(box).to}/> }
    if trim is some(Trim { edge, cut, .. }) {
      <g class="offcut"><Faces camera={@camera} block={offcut(box, edge, cut)}/></g>
    }
    for edge in Edge.all {
      <SideLabel camera={@camera} box={box} edge={edge} trim={trim}/>
    }
  </svg>
}

view Faces(camera: Camera, block: Block) {
  for face in Face.all {
    <polygon data-face={face} points={camera.outline(block, face)}/>
  }
}

// The floor and the two walls that show behind the goods.
view FarWalls(camera: Camera, corner: Spot) {
  <g class="cardboard">
    for face in Face.all {
      to = match face {
        :top => Spot { ..corner, up: 0.0 }
        :front => Spot { ..corner, across: 0.0 }
        :flank => Spot { ..corner, along: 0.0 }
      }

      <polygon
        data-face={face}
        points={camera.outline(Block { from: Spot(0.0, 0.0, 0.0), to }, face)}
      />
    }
  </g>
}

// The tape and the address sticker are only there to make it look like a parcel.
view Wrapping(camera: Camera, corner: Spot) {
  Spot { along, across, up } = corner
  tape = Block { from: Spot(0.0, across * 0.42, up * 0.65), to: Spot(along, across * 0.58, up) }
  sticker = Block {
    from: Spot(along * 0.1, across, up * 0.35),
    to: Spot(along * 0.1 + up * 0.55, across, up * 0.72),
  }

  <polygon class="tape" points={camera.outline(tape, :top)}/>
  <polygon class="tape" points={camera.outline(tape, :flank)}/>
  <polygon class="sticker" points={camera.outline(sticker, :front)}/>
}

view SideLabel(camera: Camera, box: Carton, edge: Edge, trim: Trim?) {
  Spot { along, across, up } = whole(box).to
  (middle, right, down) = match edge {
    :length => (Spot(along / 2.0, across, 0.0), -4.0, 18.0)
    :width => (Spot(along, across / 2.0, 0.0), 6.0, 15.0)
    :height => (Spot(0.0, across, up / 2.0), -7.0, 4.0)
  }

  point = camera.place(middle)

  <text data-edge={edge} x={point.x + right} y={point.y + down}>
    <tspan>{inches(box.side(edge))}</tspan>
    if trim is some(made) and made.edge == edge {
      <tspan class="after" x={point.x + right} dy="16">
        "→ {plain(box.side(edge) - made.cut)}"
      </tspan>
    }
  </text>
}
