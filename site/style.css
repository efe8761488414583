@import "stet/look";

@palette { color: #2f6b3a; gray: warm }

:root {
  --font-size: 0.9375rem;
  --font-heading: "Iowan Old Style", "Palatino Linotype", Georgia, "Liberation Serif", serif;
}

/* A dialog would otherwise take its alignment from the table cell or empty state that draws it. */
dialog { text-align: start }

/* A list keeps its small print to one line, which would cut off a field's message. */
.list dialog small { white-space: normal }

.empty { gap: 0.75rem }
.list > li > .row { flex-wrap: wrap; max-width: 100% }
.pair { display: grid; grid-template-columns: 1fr 1fr; gap: 0.75rem }
.me { --gap: 0.5rem; color: inherit; text-decoration: none }

/* A sheet's screen has the clipboard, and beside it, or above it on a phone, the reader's own day. */
.desk {
  display: grid;
  grid-template-columns: minmax(0, 1fr);
  gap: 1.25rem 2rem;
  align-items: start;
  width: 100%;
  max-width: 74rem;
  margin-inline: auto;
  padding: 1rem 0.5rem 3rem;
}
@media screen and (min-width: 62rem) {
  .desk { grid-template-columns: 20rem minmax(0, 1fr); padding: 1.5rem 1.5rem 4rem }
  .day-date { display: none }
}
@media (width < 62rem) {
  .follows-sheet { order: 1 }
  .follows-sheet .day-date { display: none }
  .day-date { text-align: center }
}
@media print {
  .desk > aside, .shell > header { display: none }
}
.desk > aside { min-width: 0; overflow-wrap: anywhere }

/* One of the reader's own breaks, or a stall that they're covering. */
.ticket {
  display: grid;
  gap: 0.3rem;
  padding-inline-start: 0.75rem;
  border-inline-start: 4px solid var(--primary);
}
.ticket.wanting { border-color: #dba514 }
.ticket > * { margin: 0 }
.ticket h3 { font: 700 1.15rem / 1.2 var(--font-sans) }

.note {
  padding: 0.7rem 0.8rem;
  border-end-end-radius: 1rem 0.4rem;
  background: #fff1a8;
  color: #3a3212;
  white-space: pre-wrap;
  box-shadow: 0 2px 3px #0003;
}
.ticket .note { margin-block: 0.25rem 0.4rem }

.plan { width: 46rem }
.plan td.wraps { white-space: normal; overflow-wrap: anywhere }

.times { display: grid; grid-template-columns: repeat(auto-fill, minmax(4.6rem, 1fr)); gap: 0.35rem }
.times button { padding-inline: 0; font-size: 0.875rem }

/* The visitor's first screen, under a market awning. */
.welcome {
  display: flex;
  flex-wrap: wrap;
  gap: 2rem 5rem;
  place-content: center;
  align-items: center;
  min-height: 100dvh;
  padding: 6rem 1.25rem 2rem;
}
.welcome::before {
  content: "";
  position: absolute;
  inset: 0 0 auto;
  height: 4.5rem;
  background: repeating-linear-gradient(90deg, #2f6b3a 0 4rem, #efe6cf 4rem 8rem);
  mask: linear-gradient(#000 2.5rem, #0000 0),
    radial-gradient(circle at 2rem 2.5rem, #000 1.97rem, #0000 2rem) 0 0 / 4rem 100%;
}
.welcome > :first-child { max-width: 26rem }
.welcome h1 { font-size: clamp(2rem, 6vw, 3.25rem); line-height: 1.05 }
.welcome .sign-in { margin: 0 }
.welcome-mark { width: 3rem; height: 3rem; color: var(--primary-text) }
.lead { font-size: 1.2rem; color: var(--muted-foreground) }
.steps { display: grid; gap: 0.6rem; padding: 0; list-style: none }
.steps li { display: flex; gap: 0.6rem; align-items: center }
.steps svg { flex: none; color: var(--primary-text) }

.sign-in { width: 100%; max-width: 24rem; margin-inline: auto }
.signed-out { visibility: hidden }
.sign-in-again { width: 26rem; border: 0; background: none; box-shadow: none }
.sign-in-again[open] { display: grid; gap: 1rem }
.sign-in-again > .row { order: -1 }
.sign-in-again::backdrop { background: var(--background) }
fieldset[name=code] { display: contents }
