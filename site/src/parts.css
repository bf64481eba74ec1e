.metal { fill: var(--gold) }
.tin { fill: #b9c2c4 }
.drill { fill: #06110d }
.dimple { fill: #3a4147 }
.body { fill: #1b1f23; stroke: #3a4147; stroke-width: 0.06 }
.winding { fill: #23282d; stroke: #6b4a2e }

text {
  fill: #8d979f;
  font: 600 calc(1px * var(--lettering)) var(--font-figures);
  text-anchor: middle;
}

.part-capacitor .body { fill: #a8835a; stroke: none }
.part-capacitor text { fill: #2e2112; font-size: calc(0.8px * var(--lettering)) }
.part-crystal text { fill: #3c4547 }

.hit > :first-child { stroke: var(--alarm); stroke-width: 0.22 }
