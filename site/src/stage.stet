// The bundle, as large as it will go.
import ./cargo { Cargo }
import ./pose { Pose, stage_size }
import ./round { Round }

pub view Stage(round: Round) {
  live pose = Pose.framing(round.bundle.outline())

  <svg class="stage" viewBox="0 0 {stage_size} {stage_size}" role="img" aria-label="The bundle">
    <g class="bundle" transform={@pose.transform()}><Cargo bundle={round.bundle} serial={0}/></g>
  </svg>
}
