// The screen at the end of a journey, which says what the player's pins gave away.
import icons { Icon }
import ./cargo { Cargo }
import ./departure
import ./game
import ./habit { Habit }
import ./ledger_screen { LedgerButton, PracticeButton }
import ./marks { Pin, TruePoint }
import ./pose { Pose, stage_size }
import ./report { Report }
import ./saves
import ./sharing { ShareButton }
import ./sketch { Dot }
import ./tally { Attempt }
import ./wording

// The reckoning of the journey that the player is on.
pub view Arrival() {
  <Reckoning
    number={saves.journey.number}
    attempts={game.attempts}
    is_replay={saves.status == :replay}
  >
    view corner() { <LedgerButton/> }
    <button class="primary" on.click={departure.start_another()}>
      "Load another caravan"
      <Icon name={icons.arrow_right}/>
    </button>
  </Reckoning>
}

// `children` is the button that leads on.
pub view Reckoning(
  number: Int,
  attempts: [Attempt],
  is_replay: Bool,
  corner: view(),
  children: view(),
) {
  average = tally.average_miss(attempts) else return

  <Report
    class="reckoning"
    caption="Caravan {number} reaches Timbuktu"
    headline={wording.headline(attempts)}
    corner={corner}
  >
    view summary() {
      <dl>
        <div><dt>"Average miss"</dt><dd>{wording.squares(average)}</dd></div>
        <div><dt>"You’re hired as"</dt><dd>{tally.rank_for(average)}</dd></div>
        if saves.career.best is some(best) {
          <div><dt>"Your best"</dt><dd>{wording.squares(best)}</dd></div>
        }
      </dl>
      if is_replay {
        <p class="replay">"A replay, so it doesn’t count toward your best."</p>
      }
      <div class="row">
        children()
        <ShareButton number={number} is_replay={is_replay} attempts={attempts} average={average}/>
      </div>
    }
    <section>
      <h2>"Three habits of the eye"</h2>
      <p>
        "Each was tested on three bundles, where it predicts a spot at least three squares from the true point. "
        "A miss of over a square that lands in the shaded fan takes the bait, and two of those make a habit."
      </p>
      <div class="cards">
        for habit in Habit.all { <Finding habit={habit} attempts={attempts}/> }
      </div>
    </section>
    <section>
      <h2>"The twelve bundles"</h2>
      <Gallery attempts={attempts}/>
    </section>
  </Report>
}

// In a finding's chart, the bait is this far to the right of the true point.
const reach = 100.0

// A pin that went wide is drawn at the chart's edge.
fn charted(drift: Dot) -> Dot {
  Dot { x: (reach * drift.x).clamp(-90.0, 210.0), y: (reach * drift.y).clamp(-92.0, 92.0) }
}

view Finding(habit: Habit, attempts: [Attempt]) {
  live trials = tally.trials_of(attempts, habit)

  <article class="finding" class.found={tally.has_habit(attempts, habit)}>
    <svg
      viewBox="-100 -102 320 222"
      role="img"
      aria-label="Your pins, between the true point and the bait"
    >
      <path class="fan" d="M 0 0 L 150 -86.6 A 100 100 0 0 1 150 86.6 Z"/>
      <path class="guide" d="M 0 96 V 0 H {reach} V 96"/>
      <circle class="bait" cx={reach} r="14"/>
      <text x={reach} y="112">"bait"</text>
      <TruePoint place={Dot {}}/>
      <text y="112">"true point"</text>
      for i, trial in @trials key i {
        place = charted(trial.drift() else continue)
        <circle class="drift" class.baited={trial.is_baited()} cx={place.x} cy={place.y} r="6"/>
      }
    </svg>
    <h3>{habit.label}</h3>
    <p class="count">{wording.baits_taken(attempts, habit)}</p>
    if tally.has_habit(attempts, habit) { <p class="advice">{wording.advice(habit)}</p> }
    <footer><PracticeButton habit={habit}/></footer>
  </article>
}

pub view Gallery(attempts: [Attempt]) {
  <ol class="gallery">
    for i, attempt in attempts key i { <Keepsake attempt={attempt}/> }
  </ol>
}

view Keepsake(attempt: Attempt) {
  live pose = Pose.framing(attempt.round.bundle.outline())

  <li>
    <svg
      viewBox="0 0 {stage_size} {stage_size}"
      role="img"
      aria-label={wording.contents(attempt.round.bundle)}
    >
      <g transform={@pose.transform()}><Cargo bundle={attempt.round.bundle}/></g>
      <TruePoint place={@pose.to_stage(attempt.round.balance)}/>
      <Pin place={@pose.to_stage(attempt.pin)}/>
    </svg>
    <b class="{attempt.grade().name}">"{wording.squares(attempt.miss())} off"</b>
    <small>{wording.footnote(attempt)}</small>
  </li>
}
