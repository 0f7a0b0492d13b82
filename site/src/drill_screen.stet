// A drill's bundles, and then its result.
import icons { Icon }
import ./caravan { round_count }
import ./drill { Drill, run_of, run_to_pass }
import ./game
import ./ledger_screen { LedgerButton }
import ./reckoning { Gallery }
import ./report { Report }
import ./round { Round }
import ./tally { Attempt }
import ./wording
import ./yard { Yard, YardFrame }

pub view DrillScreen(drill: Drill, rounds: [Round]) {
  live attempts = drill.attempts(rounds)

  if drill.current() is some(index) {
    <DrillYard key={(drill.seed, index)} drill={drill} round={rounds[index]} attempts={@attempts}/>
  } else {
    <Result drill={drill} attempts={@attempts}/>
  }
}

view DrillYard(drill: Drill, round: Round, attempts: [Attempt]) {
  // A new pin joins the run with its verdict, or the run would give that away.
  var is_judged = drill.current_pin() is not none

  live run = run_of(if @is_judged { attempts } else { attempts[..drill.loaded] })
  live is_last = run_of(attempts) >= run_to_pass or attempts.size == round_count

  <YardFrame class="drill">
    view heading() {
      <h1 class="sr-only">"A drill against {drill.habit.label}"</h1>
      <button class="ghost back" on.click={game.end_drill()}>
        <Icon name={icons.arrow_left}/>
        "Back to the caravan"
      </button>
      <LedgerButton/>
    }
    <Yard
      round={round}
      pin={drill.current_pin()}
      progress="Bundle {drill.loaded + 1} of up to {round_count}"
      title="Drill"
      onward={if @is_last { "The result" } else { "Next bundle" }}
      on.pin={game.pin_in_drill(value)}
      on.reveal={@is_judged = true}
      on.move_on={game.move_on_in_drill()}
    >
      <h2>"Resist {drill.habit.label}"</h2>
      <p class="advice">{wording.advice(drill.habit)}</p>
      <p class="goal">
        "Four clean pins in a row pass. A clean pin doesn’t take the bait or make the camel object."
      </p>
    </Yard>
    <p class="run" role="status">
      for i in 0..run_to_pass { <i class.lit={i < @run}></i> }
      <span>{wording.run(@run)}</span>
    </p>
  </YardFrame>
}

view Result(drill: Drill, attempts: [Attempt]) {
  average = tally.average_miss(attempts) else return

  <Report
    class="result"
    caption="A drill against {drill.habit.label}"
    headline={if drill.is_passed { "Drill passed" } else { "Not yet" }}
  >
    view corner() { <LedgerButton/> }
    view summary() {
      <p class="count">{wording.baits_taken(attempts, drill.habit)}</p>
      <dl>
        <div><dt>"Average miss"</dt><dd>{wording.squares(average)}</dd></div>
        <div><dt>"You ended on"</dt><dd>{wording.run(run_of(attempts))}</dd></div>
      </dl>
      <div class="row">
        <button class="primary" on.click={game.begin_drill(drill.habit)}>
          <Icon name={icons.rotate_ccw}/>
          "Drill again"
        </button>
        <button on.click={game.end_drill()}>"Back to the caravan"</button>
      </div>
    }
    <section>
      <h2>"The drill’s bundles"</h2>
      <p>"You knew the bait, so these are no evidence for where you stand."</p>
      <Gallery attempts={attempts}/>
    </section>
  </Report>
}
