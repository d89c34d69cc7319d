@import "stet/look";

@palette { color: #5b3fc4 }

.account { color: inherit; text-decoration: none }
.start { margin-inline-end: auto }
.tight { --gap: 0.375rem }
.short { max-width: 28rem }

/* Plans */

.problems, .changes { display: grid; gap: 0.5rem; margin-inline: 0; padding: 0; list-style: none }
.problems {
  padding: 0.875rem 1rem;
  border-radius: var(--radius);
  background: color-mix(in oklab, var(--destructive) 9%, var(--background));
}
.problems li { display: flex; gap: 0.625rem; margin: 0 }
.problems p { margin: 0 }
.problems svg { flex: none; width: 1.125rem; height: 1.125rem; color: var(--destructive) }
.problems a { color: inherit; font-weight: 600 }

.changes > li {
  display: grid;
  gap: 0.5rem;
  margin: 0;
  padding: 0.75rem 1rem;
  border: 1px solid var(--border);
  border-inline-start: 3px solid var(--primary);
  border-radius: var(--radius);
}
.changes > .late { border-inline-start-color: var(--destructive) }
.changes :is(h3, h4) { margin: 0 auto 0 0; font-size: 1rem; overflow-wrap: anywhere }
.changes h4 a { color: inherit }
.changes h4 small { font-weight: 400 }
.effects { display: grid; grid-template-columns: auto 1fr; gap: 0.125rem 0.75rem; margin: 0 }
.effects dt { color: var(--muted-foreground); font-weight: 400 }
.effects dd { margin: 0; overflow-wrap: anywhere }

/* The calendar */

.overview { display: grid; gap: 2rem; align-items: start; grid-template-columns: minmax(0, 1fr) }
@media (min-width: 64rem) { .overview { grid-template-columns: minmax(0, 1fr) 23rem } }
.agenda-day { color: var(--muted-foreground); font-size: 0.875rem }
.still-in .row { flex: 2 1 0; justify-content: end }
.still-in a { text-decoration: none }

/* Signing in */

.welcome {
  display: flex;
  flex-wrap: wrap;
  gap: 3rem;
  align-content: center;
  align-items: center;
  min-height: 100dvh;
  max-width: 60rem;
  margin-inline: auto;
  padding: 1.5rem;
}
.welcome > :first-child { flex: 1 1 20rem }
.welcome h2 { font-size: 2.25rem; line-height: 1.15 }
.welcome .brand { display: flex; gap: 0.5rem; align-items: center; color: var(--primary-text); font-weight: 600 }
.sign-in { width: 100%; max-width: 24rem; margin-inline: auto }
.signed-out { visibility: hidden }
.sign-in-again { width: 26rem; border: 0; background: none; box-shadow: none }
.sign-in-again[open] { display: grid; gap: 1rem }
.sign-in-again > .row { order: -1 }
.sign-in-again::backdrop { background: var(--background) }
fieldset[name=code] { display: contents }
