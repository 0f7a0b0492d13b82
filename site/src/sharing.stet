// A button that copies a journey's result, with a link to the same bundles.
import browser
import icons { Icon }
import widgets/toasts
import ./tally { Attempt }
import ./wording

fn boast(number: Int, is_replay: Bool, attempts: [Attempt], average: Int) -> Text {
  [
    "Where the Load Balances, caravan {number}" + if is_replay { " (a replay)" } else { "" },
    attempts.map(attempt => attempt.grade().mark).join(""),
    "{tally.rank_for(average)}, with an average miss of {wording.squares(average)}",
    "{window.origin}/?caravan={number}",
  ].join("\n")
}

pub view ShareButton(number: Int, is_replay: Bool, attempts: [Attempt], average: Int) {
  action share() {
    skip if running

    if await Clipboard.write(boast(number, is_replay, attempts, average)) {
      toasts.show("Copied. The link deals a friend the same twelve bundles.", kind: :success)
    } else {
      toasts.show(
        "This browser wouldn’t copy it. Add ?caravan={number} to the address to share these bundles.",
        kind: :error,
        duration: 0s,
      )
    }
  }

  <button on.click={share()}><Icon name={icons.share_2}/>"Copy my result"</button>
}
