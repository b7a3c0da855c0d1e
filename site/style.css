@import "stet/look";

/* The build works out the page's colors from this one. */
@palette { color: #1f5f8b; gray: cool }

.logo { width: 1.5rem; height: 1.5rem; flex: none }
.person { display: inline-flex; align-items: center; gap: 0.5rem }
.me { color: inherit; text-decoration: none; line-height: 1.2 }
.me small { display: block; color: var(--muted-foreground) }

.sign-in { width: 100%; max-width: 24rem; margin-inline: auto }
.sign-in .logo { width: 2.5rem; height: 2.5rem }
main > .sign-in { margin-block-start: 12vh }
.signed-out { visibility: hidden }
.sign-in-again { width: 26rem; border: 0; background: none; box-shadow: none }
.sign-in-again[open] { display: grid; gap: 1rem }
.sign-in-again > .row { order: -1 }
.sign-in-again::backdrop { background: var(--background) }
fieldset[name=code] { display: contents }
