// The frame of a screen that sums things up: a headline over the desert, and sections below it.
import ./route { Camel }
import ./scenery { Scenery }

pub view Report(
  caption: Str,
  headline: Str,
  corner: view(),
  summary: view(),
  children: view(),
  ...main,
) {
  <main class="report light" ...>
    <div class="corner">corner()</div>
    <header>
      <Scenery/>
      <div class="string">
        for _ in 0..5 { <Camel/> }
      </div>
      <div class="summary">
        <p class="caption">{caption}</p>
        <h1 tabindex="-1" autofocus>{headline}</h1>
        summary()
      </div>
    </header>
    children()
  </main>
}
