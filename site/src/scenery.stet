// The desert at dusk, behind everything else.
import random

data Star { x: F64, y: F64, radius: F64 }

fn scatter_stars() -> List<Star> {
  var rng = random.new(11)
  List.filled_by(70, _ => Star {
    x: 1200.0 * rng.float(),
    y: 330.0 * rng.float().powi(2),
    radius: 0.5 + rng.float(),
  })
}

const stars = scatter_stars()

pub view Scenery() {
  <svg class="stars" viewBox="0 0 1200 340" preserveAspectRatio="xMidYMin slice" aria-hidden="true">
    for i, star in stars key i {
      <circle cx={star.x} cy={star.y} r={star.radius} opacity={0.85 - star.y / 400.0}/>
    }
  </svg>
  <svg class="dunes" viewBox="0 0 1200 200" preserveAspectRatio="none" aria-hidden="true">
    <path fill="#c98a6e" d="M0 50 C120 14 220 8 340 42 S560 74 720 44 S1020 0 1200 52 V200 H0 Z"/>
    <path
      fill="#9b5f5c"
      d="M0 92 C160 110 300 50 470 66 S760 116 920 84 S1120 56 1200 70 V200 H0 Z"
    />
    <path fill="#573a53" d="M0 112 C200 96 380 122 600 116 S980 100 1200 116 V200 H0 Z"/>
  </svg>
}
