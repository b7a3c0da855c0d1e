.grid-map { display: block; width: 100%; height: 100%; margin: auto; user-select: none }
pattern rect { fill: var(--hatch) }

.ground { fill: var(--fill); stroke: var(--edge); stroke-width: 1.5 }
.blocked { fill: url(#hatch) }
.tile text {
  fill: var(--ink);
  font-size: 28px;
  font-weight: 600;
  font-variant-numeric: tabular-nums;
  text-anchor: middle;
  dominant-baseline: central;
}
.tile .caption { font-size: 20px; font-weight: 500 }
.tile.is-in_progress.mine { --fill: var(--mine); --edge: var(--mine); --ink: #fff }
.is-left_out .ground { stroke-dasharray: 6 8; stroke-opacity: 0.7 }
.is-left_out text { font-weight: 400; opacity: 0.55 }

/* The squares that a lead has chosen to leave out or bring back. */
.tile[aria-pressed=true] { --ink: #fff }
.tile[aria-pressed=true] .ground { fill: var(--picked); stroke: var(--picked); stroke-dasharray: none; stroke-opacity: 1 }
.tile[aria-pressed=true] text { opacity: 1 }

.target { fill: transparent }
.thread { fill: var(--fill) }
.is-waiting .thread { stroke: var(--edge); stroke-width: 2.5 }

[role=button] { cursor: pointer; outline: none }
[role=button]:hover :is(.ground, .thread) { filter: brightness(0.94) }
.ring { fill: none; stroke: var(--foreground); stroke-width: 5; pointer-events: none }
.ring.corner { fill: var(--picked); fill-opacity: 0.3; stroke: var(--picked); stroke-width: 10 }
.picking .stitch { pointer-events: none }
.grid-map .tile:focus-visible .ground { stroke: var(--foreground); stroke-width: 4; stroke-dasharray: 8 6 }
