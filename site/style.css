@import "stet/look";

@palette { color: #5b3fc4 }

:root {
  --late: #c2261f;
  --on-air: repeating-linear-gradient(
    135deg,
    light-dark(#fff3d6, #382a0c) 0 6px,
    light-dark(#ffe9b8, #45330e) 6px 12px
  );
  --day-off: light-dark(rgb(14 150 205 / 16%), rgb(70 175 230 / 24%));
}

.account { color: inherit; text-decoration: none }
.start { margin-inline-end: auto }
.team > li { flex-wrap: nowrap; gap: 0.75rem }
.tight { --gap: 0.375rem }

/* A name can be 100 letters with no space. */
.alert, .problems, .timeline-key, hgroup { overflow-wrap: anywhere }

/* Beside a long name, the mark would push the table's last column out of sight. */
td:has(.repeated) { white-space: normal }

/* A tablet's bar has room for a coordinator's six links only without their icons. */
@media (48rem < width < 64rem) { .shell > header nav svg { display: none } }

/* Plans */

/* The yellow flags at the top of a screen are as wide as the deadline notices. */
main > .alert.warning { max-width: none }
.alert.warning + .stats { margin-top: 2rem }

.problems, .changes { display: grid; gap: 0.5rem; margin-inline: 0; padding: 0; list-style: none }
.problems {
  padding: 0.875rem 1rem;
  border-radius: var(--radius);
  background: color-mix(in oklab, var(--destructive) 9%, var(--background));
}
.problems li { display: flex; gap: 0.625rem; margin: 0 }
.problems p { max-width: none; margin: 0 }
.problems svg { flex: none; width: 1.125rem; height: 1.125rem; color: var(--destructive) }
.problems a { color: inherit; font-weight: 600 }

.changes > li {
  display: grid;
  align-content: start;
  gap: 0.5rem;
  margin: 0;
  padding: 0.75rem 1rem;
  border: 1px solid var(--border);
  border-inline-start: 3px solid var(--primary);
  border-radius: var(--radius);
}
.changes > .late { border-inline-start-color: var(--destructive) }
.changes :is(h3, h4) { margin: 0 auto 0 0; font-size: 1rem; overflow-wrap: anywhere }
.changes h4 a { color: inherit }
.changes h4 small { font-weight: 400 }
.changes .row { flex-wrap: nowrap; align-items: start }
.changes .row:has(.cover) { flex-wrap: wrap }
.changes .badge { flex: none }
.changes .avoid { margin: 0 }
.effects { display: grid; grid-template-columns: auto 1fr; gap: 0.125rem 0.75rem; align-items: baseline; margin: 0 }
.effects dt { color: var(--muted-foreground); font-weight: 400 }
.effects dd { margin: 0; overflow-wrap: anywhere }

/* A login's timeline */

.timeline { position: relative; display: grid; grid-template-columns: fit-content(25%) minmax(0, 1fr); column-gap: 1rem; align-items: center }
.who { overflow: hidden; text-overflow: ellipsis; white-space: nowrap }
.axis, .track { position: relative; height: 1.875rem }
.axis { border-bottom: 1px solid var(--border); color: var(--muted-foreground); font-size: 0.75rem }
.axis span { position: absolute; inset-block: 0.5rem 0; padding-left: 0.25rem; border-left: 1px solid var(--border); white-space: nowrap }
.track i { position: absolute; top: 50%; translate: 0 -50% }
.track .stripe { height: 100% }
.track .marker { translate: -50% -50% }
/* This lies over the broadcasts' stripes, so that a day which is both shows as both. */
.days-off { position: absolute; z-index: 1; grid-column: 2; inset: 1.875rem 0 0; pointer-events: none }
.days-off .band { position: absolute; height: 100% }
.track i:not(.stripe) { z-index: 2 }
.here { height: 3px; background: color-mix(in oklab, var(--muted-foreground) 45%, transparent) }
.in-time, .too-late { height: 0.875rem; border-radius: 3px }
.in-time { background: color-mix(in oklab, var(--primary) 35%, transparent) }
.too-late { background: color-mix(in oklab, var(--late) 55%, transparent) }
.stripe { height: 0.875rem; background: var(--on-air) }
.band { height: 0.875rem; background: var(--day-off) }
.marker { width: 0.875rem; height: 0.875rem; border-radius: 50%; background: var(--primary); box-shadow: 0 0 0 2px var(--background) }
.key.timeline-key { max-width: none; gap: 0.25rem 1.25rem; color: var(--muted-foreground); font-size: 0.75rem }
.timeline-key span { display: flex; gap: 0.375rem; align-items: center }
.timeline-key i:not(.marker) { width: 1.25rem }

/* The calendar */

.overview { display: grid; gap: 2rem; align-items: start; margin-top: 2rem; grid-template-columns: minmax(0, 1fr) }
.overview > section > h2 { line-height: 2rem }
@media (min-width: 64rem) { .overview { grid-template-columns: minmax(0, 1fr) 19rem } }
.still-in > li { display: grid; gap: 0.375rem; grid-template-columns: minmax(0, 1fr) }
.still-in .row { flex-wrap: wrap; gap: 0.25rem }
.still-in a { height: auto; max-width: 100%; white-space: normal; overflow-wrap: anywhere; text-decoration: none }

.agenda { display: grid; gap: 0.5rem 1rem; margin-top: 1.25rem }
.agenda .changes { margin: 0; grid-template-columns: repeat(auto-fill, minmax(min(24rem, 100%), 1fr)) }
.agenda-day { margin: 0; font-size: 0.875rem }
@media (min-width: 40rem) {
  .agenda { grid-template-columns: 7rem minmax(0, 1fr) }
  .agenda-day { padding-top: 0.875rem }
}

.weeks { display: grid; grid-template-columns: repeat(7, minmax(0, 1fr)); gap: 3px }
.weekday { padding: 0.25rem 0.375rem; color: var(--muted-foreground); font-size: 0.75rem }
.day {
  position: relative;
  display: flex;
  flex-direction: column;
  gap: 2px;
  min-height: 5.25rem;
  padding: 0.25rem;
  border: 1px solid var(--border);
  border-radius: 6px;
}
.day.past { border-color: transparent; background: var(--muted) }
.day.on-air { border-color: transparent; background: var(--on-air) }
.day.day-off:not(.past, .on-air) { background: var(--day-off) }
.day[aria-current] { border-color: var(--primary); box-shadow: 0 0 0 1px var(--primary) }
.date { padding-inline: 0.125rem; color: var(--muted-foreground); font-size: 0.75rem }
.day[aria-current] .date { color: var(--primary-text); font-weight: 700 }

.entry {
  position: relative;
  display: flex;
  gap: 3px;
  padding: 2px 3px;
  border-radius: 4px;
  font-size: 0.72rem;
  line-height: 1.25;
  text-decoration: none;
}
.entry svg { flex: none; width: 0.75rem; height: 0.75rem; margin-top: 1px }
.entry .text { min-width: 0; overflow-wrap: anywhere }
.entry.planned { background: var(--primary); color: var(--primary-foreground) }
.entry.late { background: var(--late); color: white }
.entry.cover {
  padding: 1px 2px;
  border: 1px dashed;
  background: var(--background);
  color: var(--primary-text);
  font-weight: 600;
}
.entry.cover.behind { color: var(--destructive) }
.entry.done { background: light-dark(#d9f2e1, #173d27); color: light-dark(#14582f, #9fe3b7) }
.entry.leaving { color: var(--muted-foreground) }
.entry.broadcast { color: light-dark(#7a4a00, #f5c877); font-weight: 600 }
.entry.off { color: light-dark(#1d5869, #9ad3e4) }
:is(.key, .past, .on-air) .entry.off { background: var(--day-off) }
.key { display: flex; flex-wrap: wrap; gap: 0.5rem }
.day .kind { position: absolute; width: 1px; height: 1px; overflow: hidden; clip-path: inset(50%) }
.day .read-day, .tap-hint { display: none }
.day-entries .entry { gap: 0.5rem; padding: 0.625rem; font-size: 1rem }
.day-entries .entry svg { width: 1.125rem; height: 1.125rem }
.day-entries .entry ~ .empty { display: none }

/* A phone has room only for the icons, so a tap on a day brings up the words. */
@media (max-width: 40rem) {
  .day { flex-flow: row wrap; align-content: start; min-height: 3.5rem; padding: 2px }
  .day .date { width: 100% }
  .tap-hint { display: block }
  .day .entry { gap: 0 }
  .day .read-day { display: block; position: absolute; inset: 0; width: 100%; height: 100%; background: none }
  .day .text { position: absolute; width: 1px; height: 1px; overflow: hidden; clip-path: inset(50%) }
}

/* Signing in */

.welcome {
  display: flex;
  flex-wrap: wrap;
  gap: 3rem;
  align-content: center;
  align-items: center;
  min-height: 100dvh;
  max-width: 60rem;
  margin-inline: auto;
  padding: 1.5rem;
}
.welcome > :first-child { flex: 1 1 20rem }
.welcome h2 { font-size: 2.25rem; line-height: 1.15 }
.welcome .brand { display: flex; gap: 0.5rem; align-items: center; color: var(--primary-text); font-weight: 600 }
.sign-in { width: 100%; max-width: 24rem; margin-inline: auto }
.signed-out { visibility: hidden }
.sign-in-again { width: 26rem; border: 0; background: none; box-shadow: none }
.sign-in-again[open] { display: grid; gap: 1rem }
.sign-in-again > .row { order: -1 }
.sign-in-again::backdrop { background: var(--background) }
fieldset[name=code] { display: contents }
