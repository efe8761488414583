/* Paper is light in any theme, so these colors don't follow the device. */
.clipboard {
  --paper: #fffdf4;
  --rule: #c3d8e8;
  --heavy-rule: #8fb1cc;
  --margin-line: #e39a95;
  --ink: #1e3a8f;
  --red-ink: #a82a20;
  --print: #2b2a26;
  --faint: #6a675d;
  --margin-width: 6.25rem;
  --line-columns: minmax(0, 1fr) 8.5rem minmax(0, 1.15fr);
  container-type: inline-size;
  position: relative;
  margin-top: 1.25rem;
  padding: 2.25rem clamp(0.4rem, 2vw, 1.25rem) 1.25rem;
  border-radius: 1.1rem;
  background: repeating-linear-gradient(92deg, #0000 0 7px, #0000000a 7px 9px, #0000 9px 23px),
    linear-gradient(160deg, #b5834f, #94643a);
  box-shadow: inset 0 0 0 1px #0003, 0 10px 24px -10px #0008;
}

.clip {
  position: absolute;
  z-index: 1;
  inset: 0.6rem calc(50% - 5.5rem) auto;
  height: 2.5rem;
  border-radius: 0.9rem 0.9rem 0.3rem 0.3rem;
  background: linear-gradient(#e4e7ea, #b3b9bf 55%, #dfe3e6 75%, #8d949b);
  box-shadow: 0 3px 4px #0006;
}
.clip::before {
  content: "";
  position: absolute;
  inset: -1.7rem calc(50% - 1.75rem) auto;
  height: 1.8rem;
  border-radius: 2rem 2rem 0 0;
  background: radial-gradient(circle at 50% 62%, #0000 0.45rem, #8d949b 0.5rem, #d3d7db 0.6rem);
}

.paper {
  padding-bottom: 1rem;
  background: var(--paper);
  color: var(--print);
  box-shadow: 0 2px 0 #e9e4d2, 0 3px 6px #0006;
}

header {
  display: flex;
  flex-wrap: wrap;
  gap: 0.75rem 1rem;
  justify-content: space-between;
  align-items: center;
  padding: 2rem clamp(0.75rem, 3cqi, 1.5rem) 1rem;
}
header h1, header p { margin: 0.15rem 0 }
h1 { font-size: clamp(1.4rem, 4cqi, 1.9rem); line-height: 1.2; overflow-wrap: anywhere }
.kicker, .captions, .stamp, .now {
  font-size: 0.72rem;
  font-weight: 700;
  letter-spacing: 0.1em;
  text-transform: uppercase;
}
.kicker, .when { color: var(--faint) }
.seconds { flex-basis: 100% }
.stamp {
  padding: 0.35rem 0.7rem;
  border: 3px double;
  border-radius: 0.3rem;
  color: var(--red-ink);
  font-size: 0.9rem;
  rotate: -3deg;
}
.stamp.complete { color: #2f6b3a }

ol { margin: 0; padding: 0; list-style: none }
.captions, .slot { display: grid; grid-template-columns: var(--margin-width) minmax(0, 1fr) }
.captions { border-block: 2px solid var(--print) }
.captions > * { padding: 0.4rem 0.75rem }
.captions > div { display: grid; grid-template-columns: var(--line-columns); gap: 0.75rem }
.captions > span, .margin { border-inline-end: 3px double var(--margin-line); text-align: end }

.slot { border-bottom: 1px solid var(--heavy-rule) }
.slot.ended { background: #0000000a }
.margin { padding: 0.6rem 0.75rem 0.4rem 0 }
.margin h2 { font: 600 0.9rem / 1.4 var(--font-sans); white-space: nowrap }
.under_way .margin { background: #2f6b3a; color: #fff }

.blank {
  display: flex;
  flex-wrap: wrap;
  gap: 0.1rem 0.75rem;
  align-items: center;
  min-height: 2.5rem;
  padding: 0.25rem 0.75rem;
  color: var(--faint);
  font-size: 0.85rem;
}
.room { min-width: 5.75rem }
.room.free { color: #2f6b3a; font-weight: 600 }
.tent { margin-inline-start: auto; font-size: 0.78rem }
.footnote { padding: 1rem 1rem 0; color: var(--faint); font-size: 0.85rem; text-align: center }

@container (max-width: 38rem) {
  .paper { --margin-width: 4.75rem }
  .margin { padding-inline-end: 0.4rem }
  .margin h2 { font-size: 0.8rem }
  .captions > div > :not(:first-child) { display: none }
  .tent { flex-basis: 100% }
}

@media print {
  .clipboard { margin: 0; padding: 0 }
  .clipboard, .paper { background: none; box-shadow: none }
  .clip, .paper :global(button) { display: none }
  .slot { break-inside: avoid }
  .under_way .margin { background: none; color: inherit }
}
