// A game in which the player marks where a bundle balances, and then watches it hang from the mark.
import icons { Icon }
import widgets/dialog
import widgets/toasts
import ./caravan { round_count }
import ./departure
import ./drill_screen { DrillScreen }
import ./game
import ./ledger_screen { LedgerButton, LedgerScreen }
import ./reckoning { Arrival }
import ./route { Route }
import ./saves
import ./wording
import ./yard { Yard, YardFrame }

view Page() {
  // A screen's way to the ledger, or back to the caravan, is at its top.
  task show_top {
    restart on saves.practice.drill?.seed,
      saves.practice.drill?.loaded,
      saves.journey.current() is none

    Window.scroll("html", 0, 0)
  }

  if saves.practice.drill is some(drill) {
    <DrillScreen drill={drill} rounds={saves.drill_rounds}/>
  } else if saves.journey.current() is some(index) {
    <YardFrame>
      view heading() {
        <h1>"Where the Load Balances"</h1>
        <button
          class="ghost icon"
          aria-label="New caravan"
          title="New caravan"
          on.click={departure.start_another()}
        >
          <Icon name={icons.rotate_ccw}/>
        </button>
        <LedgerButton/>
      }
      <Yard
        key={(saves.journey.number, index)}
        round={saves.rounds[index]}
        pin={saves.journey.current_pin()}
        progress="Bundle {index + 1} of {round_count}"
        title="Caravan {saves.journey.number}"
        onward={if index + 1 < round_count { "Next bundle" } else { "The reckoning" }}
        on.pin={game.pin(value)}
        on.move_on={game.move_on()}
      >
        <h2>{wording.title(index)}</h2>
        <p>{wording.brief(index)}</p>
      </Yard>
      <Route attempts={game.attempts}/>
    </YardFrame>
  } else {
    <Arrival/>
  }
  <LedgerScreen/>
  <dialog.ConfirmDialog/>
  <toasts.ToastList/>
}
