@import "stet/look";

/* Red is kept for what's on air, and amber for what has been cut, so the app's own color is blue. */
@palette { color: #2f4fc4; gray: cool }

:root { --on-air: #e0313a; --shortened: #f0a92e; --radius: 0.5rem }

.badge.on-air { border-color: transparent; background: #cf222e; color: white; font-weight: 700; letter-spacing: 0.06em; text-transform: uppercase }

.account { display: flex; align-items: center; gap: 0.5rem; color: inherit; text-decoration: none; line-height: 1.2 }
.account small { display: block; color: var(--muted-foreground); text-transform: capitalize }
.settings { max-width: 30rem }
.fields { display: grid; grid-template-columns: repeat(auto-fit, minmax(8.5rem, 1fr)); gap: 1rem; align-items: start }
.form-dialog { width: 36rem }
.row-buttons { display: flex; align-items: center; justify-content: end; gap: 0.25rem }
.count { margin-inline-start: 0.35rem; padding-inline: 0.35rem; border-radius: 1rem; background: #cf222e; color: white }
.shell nav .live-icon { color: var(--on-air) }
.pager { --gap: 0.25rem }

/* A manager's six links need the room on a tablet. */
@media (max-width: 72rem) {
  .account .wide-only { display: none }
  .shell > header > nav { min-width: 0; overflow-x: auto }
  .shell > header > .row { flex: none }
}

@media (48rem < width <= 60rem) {
  .shell > header > nav svg { display: none }
}

.sign-in { width: 100%; max-width: 24rem; margin: 10vh auto 0 }
.sign-in h1 { display: flex; align-items: center; gap: 0.5rem }
.sign-in h1 svg { color: var(--primary-text) }
.signed-out { visibility: hidden }
.sign-in-again { width: 26rem; border: 0; background: none; box-shadow: none }
.sign-in-again .sign-in { margin-top: 0 }
.sign-in-again[open] { display: grid; gap: 1rem }
.sign-in-again > .row { order: -1 }
.sign-in-again::backdrop { background: var(--background) }
fieldset[name=code] { display: contents }
