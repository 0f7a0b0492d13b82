// Draws a bundle from the same rings that it's weighed by.
import ./bundle { Bundle }
import ./geometry { Point, Ring, square }
import ./piece { Marking, Piece }

fn line_through(points: [Point]) -> Text {
  "M " + points.map(point => "{point.x},{point.y}").join(" ")
}

fn path_of(rings: [Ring]) -> Text {
  rings.map(ring => line_through(ring.corners) + " Z").join(" ")
}

fn strokes(markings: [Marking], is_band: Bool) -> Text {
  markings.filter(it => it.is_band == is_band).map(it => line_through(it.points)).join(" ")
}

pub view Cargo(bundle: Bundle) {
  // The whole page shares its ids, and it may show many bundles at once, so each picture draws
  // a number of its own for them. `url()` wouldn't take a UUID.
  var id = Random.below(1 << 52)

  live rope = path_of([bundle.outline()])

  <pattern id="mesh-{@id}" width={square} height={square} patternUnits="userSpaceOnUse">
    <rect class="mesh" width={square} height={square}/>
  </pattern>
  <path class="rope" d={@rope}/>
  <path class="rope twist" d={@rope}/>
  <path class="net" d={@rope} fill="url(#mesh-{@id})"/>
  for i, piece in bundle.pieces key i {
    <PiecePicture piece={piece} cargo_id={@id} position={i}/>
  }
}

view PiecePicture(piece: Piece, cargo_id: Int, position: Int) {
  live path = path_of(piece.shape.holes + [piece.shape.outline])

  <g class="piece {piece.material.name}" transform="translate({piece.at.x} {piece.at.y})">
    <clipPath id="piece-{cargo_id}-{position}"><path d={@path} clip-rule="evenodd"/></clipPath>
    <path class="body" d={@path} fill={piece.material.color} fill-rule="evenodd"/>
    <g clip-path="url(#piece-{cargo_id}-{position})">
      <path class="grain" d={strokes(piece.markings, false)}/>
      <path class="band" d={strokes(piece.markings, true)}/>
      <path class="bevel" d={@path}/>
      <path class="edge" d={@path}/>
    </g>
  </g>
}
