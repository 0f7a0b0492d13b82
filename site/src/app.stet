// A game in which the player marks where a bundle balances, and then watches it hang from the mark.
import ./game
import ./reckoning { Reckoning }
import ./route { Route }
import ./yard { Yard }

view Page() {
  if game.journey.current() is some(index) {
    <main class="yard light">
      <h1>"Where the Load Balances"</h1>
      <Yard
        key={(game.journey.number, index)}
        round={game.rounds[index]}
        index={index}
        pin={game.journey.current_pin()}
      />
      <Route loaded={game.loaded}/>
    </main>
  } else {
    <Reckoning attempts={game.loaded}/>
  }
}
