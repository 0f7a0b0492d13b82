// The ledger, which opens over any screen and leaves that screen as it was.
import icons { Icon }
import widgets/dialog
import ./double_press
import ./entry_table { EntryTable }
import ./game
import ./habit { Habit }
import ./ledger { Entry }
import ./reckoning { Reckoning }
import ./report { Report }
import ./saves
import ./standing { standing_of }
import ./trend { Trend }
import ./wording

var is_open = false

pub view LedgerButton() {
  fn open() {
    saves.catch_up()
    double_press.note(:ledger_opened)
    @is_open = true
  }

  <button class="ghost" on.click={open()}>"Ledger"</button>
}

pub view PracticeButton(habit: Habit) {
  fn begin() {
    @is_open = false
    game.begin_drill(habit)
  }

  <button aria-description={habit.label} on.click={begin()}>"Practice"</button>
}

// Draw this once.
pub view LedgerScreen() {
  if @is_open {
    <dialog.Dialog class="whole-screen" aria-label="The ledger" on.close={@is_open = false}>
      <Contents/>
    </dialog.Dialog>
  }
}

view Contents() {
  var opened: Int? = none

  <Report
    class="ledger"
    caption={wording.journeys_kept(saves.ledger.entries.size, saves.ledger.loss)}
    headline="The ledger"
  >
    view corner() {
      <button class="ghost" on.click={@is_open = false}>"Close"</button>
    }
    view summary() {
      if wording.warning(saves.ledger.loss) is some(words) {
        <p class="loss" role="alert">{words}</p>
      }
      if saves.ledger.entries.is_empty() {
        <p>
          "Finish all twelve bundles of a caravan that’s new to you, and it gets an entry here."
        </p>
      }
    }
    <section>
      <h2>"Where you stand"</h2>
      <p>
        "Each habit is judged by its nine trials in your latest three entries. "
        "If you took the bait on four or more, it has hold of you."
      </p>
      <div class="cards">
        for habit in Habit.all { <StandingCard habit={habit}/> }
      </div>
    </section>
    if not saves.ledger.entries.is_empty() {
      <section>
        <h2>"Your average miss"</h2>
        <p>"In squares, journey by journey. Lower is better."</p>
        <Trend entries={saves.ledger.entries}/>
      </section>
      <section>
        <h2>"Your journeys"</h2>
        <p>"The newest is first. Pick one to see its reckoning again."</p>
        <EntryTable entries={saves.ledger.entries} on.open={@opened = value}/>
      </section>
    }
  </Report>
  if @opened is some(position) and saves.ledger.entries.get(position) is some(entry) {
    <Reopened entry={entry} on.close={@opened = none}/>
  }
}

view StandingCard(habit: Habit) {
  live standing = standing_of(saves.ledger.entries, habit)

  <article class="habit {@standing.name}" class.found={@standing == :has_hold}>
    <h3>{habit.label}</h3>
    <p class="standing">{@standing.label}</p>
    <p>{wording.evidence(saves.ledger.entries, habit)}</p>
    if @standing == :has_hold { <p>{wording.advice(habit)}</p> }
    <footer>
      <PracticeButton habit={habit}/>
      <span class="passes">
        "{saves.practice.times_passed(habit).with_noun("drill", "drills")} passed"
      </span>
    </footer>
  </article>
}

view Reopened(entry: Entry, on.close) {
  live attempts = entry.attempts()

  <dialog.Dialog class="whole-screen" aria-label="An entry’s reckoning" on.close={on.close()}>
    <Reckoning number={entry.journey.number} attempts={@attempts} is_replay={false}>
      view corner() {
        <button class="ghost" on.click={on.close()}>"Ledger"</button>
      }
      <button class="primary" on.click={on.close()}>
        <Icon name={icons.arrow_left}/>
        "Back to the ledger"
      </button>
    </Reckoning>
  </dialog.Dialog>
}
