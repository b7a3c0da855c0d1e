ul { display: grid; grid-template-columns: repeat(auto-fill, minmax(min(19rem, 100%), 1fr)); gap: 1rem; padding: 0; list-style: none }
ul > li { display: grid; min-width: 0; margin: 0 }
ul > li > a { min-width: 0; color: inherit; text-decoration: none }
ul > li > a:hover { border-color: var(--primary) }
p, h2 { margin: 0 }
small { color: var(--muted-foreground) }

main > :global(.releases) { margin-block-end: 1.25rem }

.own-squares { grid-template-columns: repeat(auto-fill, minmax(min(26rem, 100%), 1fr)); gap: 0.6rem 1rem; margin-block-end: 1.75rem }
.own-squares a { display: flex; align-items: center; gap: 0.75rem; padding: 0.6rem; border: 1px solid var(--border); border-radius: var(--radius); background: var(--card) }
.own-squares b { display: grid; flex: none; place-content: center; width: 2.9rem; height: 2.9rem; border: 1px solid var(--edge); border-radius: 0.35rem; background: var(--fill); color: var(--ink) }
.own-squares div { min-width: 0 }
.own-squares :is(p, small) { display: block; overflow: hidden; text-overflow: ellipsis; white-space: nowrap }

.card { display: grid; grid-template-rows: auto 1fr; gap: 0.75rem }
.card h2 { font-size: 1.05rem }
.figures { display: flex; align-items: center; justify-content: space-between; min-height: 1.5rem }
