// The ledger, which opens over any screen and leaves that screen as it was.
import widgets/dialog
import ./entry_table { EntryTable }
import ./game
import ./report { Report }
import ./trend { Trend }
import ./wording

var is_open = false

pub view LedgerButton() {
  fn open() {
    game.catch_up()
    @is_open = true
  }

  <button class="ghost" on.click={open()}>"Ledger"</button>
}

// Draw this once.
pub view LedgerScreen() {
  if @is_open {
    <dialog.Dialog class="whole-screen" aria-label="The ledger" on.close={@is_open = false}>
      <Contents/>
    </dialog.Dialog>
  }
}

view Contents() {
  <Report class="ledger" caption={wording.journeys_kept(game.entries.size)} headline="The ledger">
    view corner() {
      <button class="ghost" on.click={@is_open = false}>"Close"</button>
    }
    view summary() {
      if game.entries.is_empty() {
        <p>
          "Finish all twelve bundles of a caravan that’s new to you, and it gets an entry here."
        </p>
      }
    }
    if not game.entries.is_empty() {
      <section>
        <h2>"Your average miss"</h2>
        <p>"In squares, journey by journey. Lower is better."</p>
        <Trend entries={game.entries}/>
      </section>
      <section>
        <h2>"Your journeys"</h2>
        <p>"The newest is first."</p>
        <EntryTable entries={game.entries}/>
      </section>
    }
  </Report>
}
