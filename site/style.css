@import "stet/look";

@palette { color: #1769aa; gray: cool }

:root { --radius: 0.75rem; --font-size: 15px }

/* Whatever is about a washer, a dryer or a closure takes its colors from these. */
.washer { --ink: light-dark(#0f5591, #a9d5ff); --tint: light-dark(#deeeff, #16344f); --solid: #1769aa }
.dryer { --ink: light-dark(#8f3f06, #ffcc9c); --tint: light-dark(#ffecd6, #472a12); --solid: #b8520a }
.closure-colors { --ink: light-dark(#5b2a9d, #d9c2ff); --tint: light-dark(#efe6ff, #35245a) }

.machine-icon {
  display: inline-grid;
  flex: none;
  place-items: center;
  width: 2.5rem;
  height: 2.5rem;
  border-radius: 50%;
  background: var(--tint);
  color: var(--ink);
}
.machine-icon svg { width: 1.25rem; height: 1.25rem }

.columns { align-items: start }
.columns > .beside { flex: 1 1 20rem }
.columns:has(> .beside) > .wide { flex: 100 1 22rem }
.day-buttons { --gap: 0.25rem }
.delays button { flex: 1 }
.first-steps { line-height: 2 }
.note { white-space: pre-line; overflow-wrap: anywhere }
.news { display: flex; align-items: center; gap: 0.75rem }
.news p { flex: 1; max-width: none; overflow-wrap: anywhere }
.day-loads li { flex-wrap: wrap }
.day-loads li > div { flex: 100 1 14rem }
.day-loads .owner { flex: 1 1 11rem; overflow-wrap: anywhere }
.snags { overflow-wrap: anywhere }
.day-loads .snags { flex-basis: 100%; max-width: none }
.list small.success { color: light-dark(#15703a, #7fdc9f) }
.list small.danger { color: light-dark(#b91c1c, #ff9d97) }
.list .closure-summary > *, .list small.note, .door { white-space: normal; overflow-wrap: anywhere }
.closure-rows li { flex-wrap: wrap }
.closure-rows .closure-summary { flex-basis: 12rem }
.closure-rows .row { --gap: 0.25rem }
.day-and-time { display: grid; grid-template-columns: repeat(auto-fit, minmax(8.5rem, 1fr)); gap: 0.75rem }
.newcomers li > div { flex-basis: 14rem }
.newcomers small { white-space: normal; overflow-wrap: anywhere }
.hint { display: block; margin-top: 0.25rem; color: var(--muted-foreground) }

.whoami { flex-wrap: nowrap; justify-content: space-between }
.whoami a { display: flex; align-items: center; gap: 0.5rem; min-width: 0; color: inherit; text-decoration: none }
.whoami .wide-only { overflow: hidden; text-overflow: ellipsis; white-space: nowrap }

/* Signing in */
.doorway { max-width: 26rem; margin-inline: auto; padding: 6vh 1rem }
.doorway > hgroup { display: grid; justify-items: center; gap: 0.25rem; text-align: center }
.doorway > hgroup svg { width: 3.5rem; height: 3.5rem; color: var(--primary-text) }
.doorway > hgroup strong { font-size: 1.75rem; letter-spacing: -0.02em }
.sign-in { width: 100%; max-width: 24rem; margin-inline: auto }
.sign-in button { width: 100% }
.signed-out { visibility: hidden }
.sign-in-again { width: 26rem; border: 0; background: none; box-shadow: none }
.sign-in-again[open] { display: grid; gap: 1rem }
.sign-in-again > .row { order: -1 }
.sign-in-again::backdrop { background: var(--background) }
fieldset[name=code] { display: contents }
