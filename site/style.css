@import "stet/look";

/* The build works out the page's colors from this one. */
@palette { color: #1f5f8b; gray: cool }

@media (width >= 52rem) { .shell > header { padding-inline: 1.5rem } }
.logo { width: 1.5rem; height: 1.5rem; flex: none }
main.narrow { max-width: 42rem; margin-inline: auto }
main.narrow > form { max-width: none }
.person { display: inline-flex; align-items: center; gap: 0.5rem }
.me { color: inherit; text-decoration: none; line-height: 1.2 }
.me > span:last-child { max-width: min(16rem, 35vw); overflow: hidden; text-overflow: ellipsis; white-space: nowrap }
.me small { display: block; color: var(--muted-foreground) }

/* A name can be wider than the screen, with no space to break at. */
main :is(p, small, h1, h2) { overflow-wrap: anywhere }

/* A name that's written from right to left would otherwise take the "2" from "2 hours ago". */
time { unicode-bidi: isolate }

.sign-in { width: 100%; max-width: 24rem; margin-inline: auto }
.sign-in .logo { width: 2.5rem; height: 2.5rem }
main > .sign-in { margin-block-start: 12vh }
.signed-out { visibility: hidden }
.sign-in-again { width: 26rem; border: 0; background: none; box-shadow: none }
.sign-in-again[open] { display: grid; gap: 1rem }
.sign-in-again > .row { order: -1 }
.sign-in-again::backdrop { background: var(--background) }

/* Each status of a square or a seam has its colors, for the map, its key and the panels. */
:root { --hatch: light-dark(#2f6fe038, #7eaaf640); --mine: #1d56c4; --joined: #4fae87; --picked: #7444d6 }
.is-open, .is-unready { --fill: light-dark(#e9eef3, #212a35); --edge: light-dark(#bcc7d3, #414e5e); --ink: light-dark(#53606e, #94a1b0) }
.is-in_progress { --fill: light-dark(#a9c7fb, #27477d); --edge: light-dark(#5f93ee, #5f93ee); --ink: light-dark(#0f2f6b, #e3edff) }
.is-sent_back { --fill: light-dark(#fcd5d0, #5c2420); --edge: light-dark(#e0665a, #d9685d); --ink: light-dark(#8f1d12, #ffdad5) }
.is-finished { --fill: light-dark(#cdeadb, #1d3b30); --edge: light-dark(#93ccb0, #35674f); --ink: light-dark(#17583f, #b5e3cc) }
.is-settled, .is-passed { --fill: #1c7f5b; --edge: #2d916c; --ink: #fff }
.is-left_out { --fill: transparent; --edge: light-dark(#c9d1da, #333e4b); --ink: var(--muted-foreground) }
.is-waiting { --fill: #f7b52c; --edge: light-dark(#8a5a00, #2b1d00); --ink: #3d2800 }

.swatch { display: inline-block; flex: none; width: 0.9rem; height: 0.9rem; border: 1px solid var(--edge); border-radius: 3px; background-color: var(--fill) }
.swatch.hatched { background-image: repeating-linear-gradient(135deg, var(--hatch) 0 2px, transparent 2px 4px) }
:is(.swatch, .badge).is-left_out { border-style: dashed }
.swatch.joined { width: 0.25rem; border: 0; border-radius: 0; background: var(--joined) }
.swatch.pill { width: 0.5rem; border-radius: 1rem }
.key { display: flex; flex-wrap: wrap; gap: 0.25rem 0.8rem; margin: 0; padding: 0; font-size: 0.8rem; color: var(--muted-foreground) }
.key li { display: flex; align-items: center; gap: 0.35rem; margin: 0 }
.key b { color: var(--foreground) }
.tally-bar { display: flex; height: 0.5rem; overflow: hidden; border-radius: 1rem }
.tally-bar span { background: var(--edge) }
.tally-bar .is-settled { background: var(--fill) }

/* The panel beside a job's map. */
.panel section { display: grid; gap: 0.5rem }
.panel :is(p, h2, h3) { margin: 0 }
.panel h3 { font-size: 0.75rem; letter-spacing: 0.05em; text-transform: uppercase; color: var(--muted-foreground) }
.written { white-space: pre-wrap; overflow-wrap: anywhere }
.badge[class*=is-] { border: 1px solid var(--edge); background: var(--fill); color: var(--ink); white-space: nowrap }
.panel-header { display: flex; align-items: center; gap: 0.5rem }
.panel-header hgroup { flex: 1 }
.panel-header h2 { font-size: 1.25rem }
.panel section:empty { display: none }
.actions { display: flex; gap: 0.5rem; margin-block-start: 0.25rem }
.actions > * { flex: 1 1 auto }
.fault { margin: 0; padding: 0.6rem 0.8rem; border: 0; border-inline-start: 3px solid #e0665a; border-radius: 0 var(--radius) var(--radius) 0; background: light-dark(#fdf0ee, #33201e); color: inherit }
.reason { margin: 0; padding: 0.6rem 0.8rem; border: 0; border-radius: var(--radius); background: var(--muted); color: inherit }
.fault small, .lines small, .direction { color: var(--muted-foreground) }
.direction { width: 3rem }

/* A compact list, whose rows end with a status or a time. */
.lines { margin: 0; padding: 0; list-style: none }
.lines > li { display: flex; align-items: center; gap: 0.5rem; min-height: 2.25rem; margin: 0; padding-block: 0.3rem }
.lines > li + li { border-block-start: 1px solid var(--border) }
.lines > li > :last-child { margin-inline-start: auto; flex: none }
.lines a:not(.badge) { font-weight: 500 }
.lines a { text-decoration: none }
.lines div { min-width: 0; overflow-wrap: anywhere }
.lines div small { display: block }
.finder { align-items: start }
.finder > div { flex: 1 }
