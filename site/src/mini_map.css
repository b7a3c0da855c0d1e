.mini-map { display: block; width: 100%; height: 10rem }
rect { fill: var(--edge) }
.is-open { opacity: 0.6 }
.is-left_out { opacity: 0.1 }
.is-settled { fill: var(--fill); shape-rendering: crispEdges }
