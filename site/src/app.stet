// A game in which the player marks where a bundle balances, and then watches it hang from the mark.
import ./caravan
import ./heaviness_key { HeavinessKey }
import ./scenery { Scenery }
import ./stage { Stage }

var round = caravan.deal(1, 5)

view Page() {
  <main class="yard light">
    <h1>"Where the Load Balances"</h1>
    <div class="scene">
      <Scenery/>
      <Stage round={@round}/>
    </div>
    <div class="panel"><HeavinessKey/></div>
  </main>
}
