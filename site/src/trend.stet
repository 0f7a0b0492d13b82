// A chart of the entries' average misses, oldest to newest.
import ./ledger { Entry }
import ./sketch { Dot }
import ./wording

// With more entries than this, their dots would run together, and only the line is drawn.
const most_dots = 40

// The scale is in tenths of a square. It ends on a whole square, so that its middle can be named.
fn top_of_scale(entries: [Entry]) -> Int {
  10 * max(1, (entries.map(entry => entry.average).max() else 0).ceil_div(10))
}

// Each place is in hundredths of the chart's width and height.
fn places_of(entries: [Entry], top: Int) -> List<Dot> {
  List.filled_by(entries.size, i => Dot {
    x: 100.0 * (F64(i) + 0.5) / F64(entries.size),
    y: height_of(entries[i].average, top),
  })
}

fn height_of(average: Int, top: Int) -> F64 { 100.0 * F64(top - average) / F64(top) }

pub view Trend(entries: [Entry]) {
  live top = top_of_scale(entries)
  live places = places_of(entries, @top)

  <figure class="trend">
    <svg role="img" aria-label={wording.trend(entries)}>
      for level in [@top, @top / 2, 0] {
        y = "{height_of(level, @top)}%"
        <line x2="100%" y1={y} y2={y}/>
        <text x="-8" y={y}>{wording.tenths(level)}</text>
      }
      <svg viewBox="0 0 100 100" preserveAspectRatio="none">
        <polyline
          class.crowded={entries.size > most_dots}
          points={@places.map(it => "{it.x},{it.y}").join(" ")}
        />
      </svg>
      if entries.size <= most_dots {
        for i, place in @places key i { <circle cx="{place.x}%" cy="{place.y}%" r="4.5"/> }
      }
    </svg>
    <figcaption><span>"Oldest"</span>" "<span>"Newest"</span></figcaption>
  </figure>
}
