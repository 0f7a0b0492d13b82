import ./piece { Material }

// What one square of each material weighs.
pub view HeavinessKey() {
  <section class="key" aria-labelledby="key-title">
    <h2 id="key-title">"Weight of one square"</h2>
    <ul>
      for material in Material.all {
        <li>
          <span class="swatch" style.background-color={material.color}></span>
          <b>{material.heaviness}</b>
          " "
          <span class="name">{material.label}</span>
        </li>
      }
    </ul>
    <p>"Holes, hollows, net and rope weigh nothing."</p>
  </section>
}
