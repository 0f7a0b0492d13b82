// What's drawn over a bundle. These are placed on the stage, so they stay upright as it turns.
import ./geometry { Point, Ring }
import ./layout { Caption, Layout, bait_radius, is_well_on, tag_radius }
import ./pose { Pose }
import ./round { Round }
import ./sketch { Dot }

// Ropes run up to here, which is out of sight.
const sky = -2000

fn at(dot: Dot) -> Text { "translate({dot.x} {dot.y})" }

pub view Rope(from: Dot) {
  <line class="rope" x1={from.x} y1={from.y} x2={from.x} y2={sky}/>
  <line class="rope twist" x1={from.x} y1={from.y} x2={from.x} y2={sky}/>
}

// The two ropes by which the loaders hold a bundle level until it's pinned.
pub view Slings(outline: Ring, pose: Pose) {
  if outline.corners.min_by(corner => corner.x) is some(left) { <Rope from={pose.to_stage(left)}/> }
  if outline.corners.max_by(corner => corner.x) is some(right) {
    <Rope from={pose.to_stage(right)}/>
  }
}

pub view Crosshair(place: Dot, is_allowed: Bool) {
  live lines = "M -22 0 h 15 M 22 0 h -15 M 0 -22 v 15 M 0 22 v -15"

  <g class="crosshair" class.outside={not is_allowed} transform={at(place)}>
    <path class="halo" d={@lines}/>
    <path d={@lines}/>
    <circle r="3"/>
  </g>
}

pub view Pin(place: Dot) {
  <g class="pin" transform={at(place)}>
    <circle class="ripple" r="9"/>
    <circle class="head" r="9"/>
    <circle class="glint" cx="-2.5" cy="-2.5" r="2.5"/>
  </g>
}

pub view TruePoint(place: Dot) {
  <g class="true-point" transform={at(place)}>
    <circle r="10"/>
    <path d="M 0 0 H 10 A 10 10 0 0 1 0 10 Z M 0 0 H -10 A 10 10 0 0 1 0 -10 Z"/>
  </g>
}

// Each piece's weight, the bait if there was one, and the way from the pin to the true point.
pub view Answer(round: Round, pin: Point, pose: Pose, layout: Layout) {
  live truth = pose.to_stage(round.balance)
  live mark = pose.to_stage(pin)
  live bait = round.bait.map(it => pose.to_stage(it.spot))

  <g class="answer" style.font-size="{layout.label_size}px">
    for i, piece in round.bundle.pieces key i {
      if not is_well_on(piece, layout.tags[i].rounded()) {
        <TagString from={pose.to_stage(piece.middle())} tag={pose.dot_to_stage(layout.tags[i])}/>
      }
    }
    <g>
      for i, piece in round.bundle.pieces key i {
        <g class="weight" transform={at(pose.dot_to_stage(layout.tags[i]))}>
          <circle r={tag_radius}/>
          <text>{piece.weight()}</text>
        </g>
      }
    </g>
    if @bait is some(spot) {
      <g class="bait" transform={at(spot)}>
        <circle class="halo" r={bait_radius}/><circle r={bait_radius}/>
      </g>
      <Label caption={:bait} place={spot + layout.bait_label} size={layout.label_size}/>
    }
    <line class="error halo" x1={@mark.x} y1={@mark.y} x2={@truth.x} y2={@truth.y}/>
    <line class="error" x1={@mark.x} y1={@mark.y} x2={@truth.x} y2={@truth.y}/>
    <TruePoint place={@truth}/>
    <Label caption={:truth} place={@truth + layout.truth_label} size={layout.label_size}/>
  </g>
}

view TagString(from: Dot, tag: Dot) {
  <g class="tag-string">
    <path class="halo" d="M {from.x} {from.y} L {tag.x} {tag.y}"/>
    <path d="M {from.x} {from.y} L {tag.x} {tag.y}"/>
    <circle cx={from.x} cy={from.y} r="4"/>
  </g>
}

view Label(caption: Caption, place: Dot, size: F64) {
  <text
    class="label"
    x={place.x}
    y={place.y}
    textLength={caption.ems * size}
    lengthAdjust="spacingAndGlyphs"
  >
    {caption.words}
  </text>
}
