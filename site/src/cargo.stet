// Draws a bundle from the same rings that it's weighed by.
import ./bundle { Bundle }
import ./geometry { Point, Ring, square }
import ./piece { Marking, Piece }

fn line_through(points: [Point]) -> Text {
  "M " + points.map(point => "{point.x},{point.y}").join(" ")
}

fn path_of(rings: [Ring]) -> Text {
  rings.map(ring => line_through(ring.corners) + " Z").join(" ")
}

fn strokes(markings: [Marking], is_band: Bool) -> Text {
  markings.filter(it => it.is_band == is_band).map(it => line_through(it.points)).join(" ")
}

// No two bundles on a screen may have the same `serial`, since their parts' ids are made from it.
pub view Cargo(bundle: Bundle, serial: Int) {
  live rope = path_of([bundle.outline()])

  <pattern id="mesh-{serial}" width={square} height={square} patternUnits="userSpaceOnUse">
    <rect class="mesh" width={square} height={square}/>
  </pattern>
  <path class="rope" d={@rope}/>
  <path class="rope twist" d={@rope}/>
  <path class="net" d={@rope} fill="url(#mesh-{serial})"/>
  for i, piece in bundle.pieces key i {
    <PiecePicture piece={piece} serial={serial} position={i}/>
  }
}

view PiecePicture(piece: Piece, serial: Int, position: Int) {
  live path = path_of(piece.shape.holes + [piece.shape.outline])

  <g class="piece {piece.material.name}" transform="translate({piece.at.x} {piece.at.y})">
    <clipPath id="piece-{serial}-{position}"><path d={@path} clip-rule="evenodd"/></clipPath>
    <path class="body" d={@path} fill={piece.material.color} fill-rule="evenodd"/>
    <g clip-path="url(#piece-{serial}-{position})">
      <path class="grain" d={strokes(piece.markings, false)}/>
      <path class="band" d={strokes(piece.markings, true)}/>
      <path class="bevel" d={@path}/>
      <path class="edge" d={@path}/>
    </g>
  </g>
}
