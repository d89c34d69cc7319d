@import "stet/look";

@palette { color: #5b3fc4 }

.account { color: inherit; text-decoration: none }
.start { margin-inline-end: auto }
.tight { --gap: 0.375rem }
.short { max-width: 28rem }

/* Signing in */

.welcome {
  display: flex;
  flex-wrap: wrap;
  gap: 3rem;
  align-content: center;
  align-items: center;
  min-height: 100dvh;
  max-width: 60rem;
  margin-inline: auto;
  padding: 1.5rem;
}
.welcome > :first-child { flex: 1 1 20rem }
.welcome h2 { font-size: 2.25rem; line-height: 1.15 }
.welcome .brand { display: flex; gap: 0.5rem; align-items: center; color: var(--primary-text); font-weight: 600 }
.sign-in { width: 100%; max-width: 24rem; margin-inline: auto }
.signed-out { visibility: hidden }
.sign-in-again { width: 26rem; border: 0; background: none; box-shadow: none }
.sign-in-again[open] { display: grid; gap: 1rem }
.sign-in-again > .row { order: -1 }
.sign-in-again::backdrop { background: var(--background) }
fieldset[name=code] { display: contents }
