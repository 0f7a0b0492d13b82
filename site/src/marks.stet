// What's drawn over a bundle. These are placed on the stage, so they stay upright as it turns.
import ./geometry { Point, Ring }
import ./pose { Pose }
import ./round { Round }
import ./sketch { Dot }

// Ropes run up to here, which is out of sight.
const sky = -2000

fn at(dot: Dot) -> Text { "translate({dot.x} {dot.y})" }

pub view Rope(from: Dot) {
  <line class="rope" x1={from.x} y1={from.y} x2={from.x} y2={sky}/>
  <line class="rope twist" x1={from.x} y1={from.y} x2={from.x} y2={sky}/>
}

// The two ropes by which the loaders hold a bundle level until it's pinned.
pub view Slings(outline: Ring, pose: Pose) {
  if outline.corners.min_by(corner => corner.x) is some(left) { <Rope from={pose.to_stage(left)}/> }
  if outline.corners.max_by(corner => corner.x) is some(right) {
    <Rope from={pose.to_stage(right)}/>
  }
}

pub view Crosshair(place: Dot, is_allowed: Bool) {
  live lines = "M -22 0 h 15 M 22 0 h -15 M 0 -22 v 15 M 0 22 v -15"

  <g class="crosshair" class.outside={not is_allowed} transform={at(place)}>
    <path class="halo" d={@lines}/>
    <path d={@lines}/>
    <circle r="3"/>
  </g>
}

pub view Pin(place: Dot) {
  <g class="pin" transform={at(place)}>
    <circle class="ripple" r="9"/>
    <circle class="head" r="9"/>
    <circle class="glint" cx="-2.5" cy="-2.5" r="2.5"/>
  </g>
}

pub view TruePoint(place: Dot) {
  <g class="true-point" transform={at(place)}>
    <circle r="10"/>
    <path d="M 0 0 H 10 A 10 10 0 0 1 0 10 Z M 0 0 H -10 A 10 10 0 0 1 0 -10 Z"/>
  </g>
}

// Each piece's weight, the bait if there was one, and the way from the pin to the true point.
pub view Answer(round: Round, pin: Point, pose: Pose) {
  live truth = pose.to_stage(round.balance)
  live mark = pose.to_stage(pin)
  live bait = round.bait.map(it => pose.to_stage(it.spot))

  // The two labels face away from each other, so that they never collide.
  live is_bait_on_right = @bait is some(spot) and spot.x > @truth.x

  <g class="answer">
    for i, piece in round.bundle.pieces key i {
      <g class="weight" transform={at(pose.to_stage(piece.middle()))}>
        <circle r="17"/>
        <text>{piece.weight()}</text>
      </g>
    }
    if @bait is some(spot) {
      <g class="bait" transform={at(spot)}><circle class="halo" r="22"/><circle r="22"/></g>
      <Label place={spot} gap={30.0} is_on_right={@is_bait_on_right}>"bait"</Label>
    }
    <line class="error halo" x1={@mark.x} y1={@mark.y} x2={@truth.x} y2={@truth.y}/>
    <line class="error" x1={@mark.x} y1={@mark.y} x2={@truth.x} y2={@truth.y}/>
    <TruePoint place={@truth}/>
    <Label place={@truth} gap={20.0} is_on_right={not @is_bait_on_right}>"true point"</Label>
  </g>
}

view Label(place: Dot, gap: F64, is_on_right: Bool, children: view()) {
  <text
    class="label"
    class.left={not is_on_right}
    x={if is_on_right { place.x + gap } else { place.x - gap }}
    y={place.y}
  >
    children()
  </text>
}
