.grid-map { display: block; width: 100%; height: 100%; margin: auto; user-select: none }

/* --cell is a square's width on the screen, where the container is the map's frame. --near is 1px
   once a number would be 9px high, and --nearer once a caption would. Until then they're 0. They're
   registered so that zooming restyles the squares only when one of those two changes. */
@property --scale { syntax: "<number>"; inherits: false; initial-value: 1 }
@property --cell { syntax: "<length>"; inherits: false; initial-value: 0px }
@property --near { syntax: "<length>"; inherits: true; initial-value: 1px }
@property --nearer { syntax: "<length>"; inherits: true; initial-value: 1px }
.grid-map {
  --cell: calc(var(--scale) * min(100cqw / var(--columns), 100cqh / var(--rows)));
  --near: clamp(0px, (var(--cell) - 28px) * 1000, 1px);
  --nearer: clamp(0px, (var(--cell) - 41px) * 1000, 1px);
}

pattern rect { fill: var(--hatch) }

.ground { fill: var(--fill); stroke: var(--edge); stroke-width: calc(8px - 6.5 * var(--near)) }

/* From afar, a square has a heavier outline and a wider gap round it. */
.tile:not(.is-settled) > rect {
  --reach: calc(38px + 7 * var(--near));
  x: calc(-1 * var(--reach));
  y: calc(-1 * var(--reach));
  width: calc(2 * var(--reach));
  height: calc(2 * var(--reach));
}

.blocked { fill: url(#hatch) }
.tile text {
  fill: var(--ink);
  font-size: calc(32 * var(--near));
  font-weight: 600;
  font-variant-numeric: tabular-nums;
  text-anchor: middle;
  dominant-baseline: central;
}
.tile .captioned { translate: 0 calc(-11 * var(--nearer)) }
.tile .caption { font-size: calc(22 * var(--nearer)); font-weight: 500 }
.tile.is-in_progress.mine { --fill: var(--mine); --edge: var(--mine); --ink: #fff }
.is-left_out .ground { stroke-dasharray: 6 8; stroke-opacity: 0.7; stroke-width: calc(4px - 2.5 * var(--near)) }
.is-left_out text { font-weight: 400; opacity: 0.7 }

/* The squares that a lead has chosen to leave out or bring back. */
.tile[aria-pressed=true] { --ink: #fff }
.tile[aria-pressed=true] .ground { fill: var(--picked); stroke: var(--picked); stroke-dasharray: none; stroke-opacity: 1 }
.tile[aria-pressed=true] text { opacity: 1 }

.target { fill: transparent }
.thread { fill: var(--fill) }
.is-passed .thread { fill: var(--joined) }
.is-waiting .thread { stroke: var(--edge); stroke-width: 2.5 }

[role=button] { cursor: pointer; outline: none }
[role=button]:hover :is(.ground, .thread) { filter: brightness(0.94) }
.ring { fill: none; stroke: var(--foreground); stroke-width: calc(12px - 7 * var(--near)); pointer-events: none }
.ring.corner { fill: var(--picked); fill-opacity: 0.3; stroke: var(--picked); stroke-width: 10 }
.picking .stitch { pointer-events: none }
.grid-map .tile:focus-visible .ground { stroke: var(--foreground); stroke-width: calc(14px - 10 * var(--near)); stroke-dasharray: 8 6; stroke-opacity: 1 }
