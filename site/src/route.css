.route {
  grid-area: scene;
  align-self: end;
  position: relative;
  display: flex;
  align-items: center;
  gap: 0.8rem;
  height: 2rem;
  margin: 0 var(--gutter) 0.5rem;
  color: #e9d5c4;
  pointer-events: none;
}

.town { font: italic 0.95rem var(--font-heading); }
.road { position: relative; flex: 1; }
ol { display: flex; margin: 0; padding: 0; list-style: none; }
li { flex: 1; display: grid; place-items: center; height: 1.4rem; margin: 0; font-size: 0.8rem; font-weight: 700; }
li:not(.passed)::before { content: ""; width: 5px; height: 5px; border-radius: 50%; background: #a78b9c; }
.passed { color: var(--grade-bright); animation: fade-in 0.8s; }

.walker { position: absolute; bottom: 100%; width: calc(var(--route-height) * 0.9); translate: -50% 0; transition: left 1.2s ease-in-out; }
.camel { display: block; width: 100%; fill: #1a1226; }
.camel rect { fill: #faf6ef; }
.strap { fill: none; stroke: #b4713f; stroke-width: 0.8; }

@media (max-width: 40rem), (max-height: 30rem) {
  .route { margin-bottom: 0; height: 1.5rem; }
  .town { display: none; }
  li { font-size: 0.7rem; }
}
