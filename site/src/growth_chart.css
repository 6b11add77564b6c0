.growth { display: block; width: 100%; cursor: ew-resize; user-select: none }

path { fill: none }
.grid { stroke: var(--rule) }
.axis { stroke: var(--muted-foreground) }
.half { stroke: var(--gold); stroke-dasharray: 3 4 }
.cursor { stroke: var(--foreground); stroke-width: 1.5 }
.tick { fill: var(--muted-foreground); font-size: 13px }

polyline {
  fill: none;
  stroke: light-dark(color-mix(in oklab, var(--who), black 12%), var(--who));
  stroke-width: 3;
  stroke-linecap: round;
  stroke-linejoin: round;
}

circle { fill: var(--who) }
.now { stroke: var(--foreground); stroke-width: 1.5 }
.letter { fill: var(--night); font: 700 13px var(--font-sans); text-anchor: middle }

@media (width < 34rem) {
  .tick { font-size: 19px }
}
