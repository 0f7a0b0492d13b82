import ./piece { Material }

// What one square of each material weighs.
pub view HeavinessKey() {
  <section class="key" aria-labelledby="key-title">
    <h2 class="caption" id="key-title">"Weight of one square"</h2>
    <ul>
      for material in Material.all {
        <li>
          <svg class="swatch" viewBox="0 0 20 20" aria-hidden="true">
            <rect width="20" height="20" fill={material.color}/>
          </svg>
          <b>{material.heaviness}</b>
          " "
          <span class="name">{material.label}</span>
        </li>
      }
    </ul>
    <p>"Holes, hollows, net and rope weigh nothing."</p>
  </section>
}
