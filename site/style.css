@import "stet/look";

@palette { color: #b93a2b; gray: warm }

:root {
  --font-heading: "Iowan Old Style", "Palatino Linotype", Georgia, "Liberation Serif", serif;
  --radius: 8px;
  --paper: #fffdf7;
  --rule: #e0d3ba;
  --airmail-red: #c4402f;
  --airmail-blue: #28508f;
  --sky: linear-gradient(#a9d8ef, #e9f5f3 85%);
}

h1, h2 { font-family: var(--font-heading) }
h1, h2, p { margin: 0 }

/* The frame */

.app { display: flex; flex-direction: column; height: 100dvh; min-height: 620px; background: #f3ead8 }

.app::before {
  content: "";
  flex: none;
  height: 7px;
  background: repeating-linear-gradient(
    -45deg,
    var(--airmail-red) 0 16px,
    var(--paper) 0 28px,
    var(--airmail-blue) 0 44px,
    var(--paper) 0 56px
  );
}

.masthead { display: flex; flex-wrap: wrap; align-items: center; gap: 4px 28px; padding: 8px 16px }
.masthead h1 { display: flex; align-items: center; gap: 8px; font-size: 1.55rem; white-space: nowrap }
.masthead h1 svg { color: var(--airmail-red) }
.masthead [role=tablist] { border: 0; box-shadow: none }
.job { display: flex; align-items: center; gap: 4px }
.job svg { color: #a06d00; fill: #ffd83d }
.masthead .row { --gap: 2px; margin-left: auto }

.notice { display: flex; align-items: center; justify-content: space-between; gap: 12px; margin: 0 16px 10px; padding: 6px 12px }
.notice button { flex: none }

main { flex: 1; min-height: 0; padding: 0 16px 16px }

.desk {
  display: grid;
  grid-template: minmax(0, 1fr) / minmax(0, 1fr) minmax(0, 1fr) 236px;
  gap: 14px;
  height: 100%;
  margin: 0;
  padding: 0;
}

.desk.is-mailed { grid-template-columns: minmax(0, 1fr) 340px }
.desk:not(.is-mailed) { grid-template-rows: minmax(0, 1fr) auto; row-gap: 10px }
.desk:not(.is-mailed) .receipt { grid-area: 1 / 3 / 3 }

/* Panels */

.panel, .receipt, .counter {
  display: flex;
  flex-direction: column;
  border: 1px solid var(--rule);
  border-radius: 12px;
  background: var(--paper);
  box-shadow: 0 2px 8px rgb(90 60 20 / 0.08);
}

.panel { overflow: hidden }

.panel > header {
  display: flex;
  flex-wrap: wrap;
  align-items: center;
  justify-content: space-between;
  gap: 8px;
  padding: 9px 12px;
}

h2 { display: flex; align-items: center; gap: 8px; font-size: 1.35rem }

.step {
  display: grid;
  place-items: center;
  width: 24px;
  height: 24px;
  border-radius: 50%;
  background: var(--airmail-blue);
  color: white;
  font: bold 0.8rem var(--font-sans);
}

.stage { position: relative; flex: 1; min-height: 0; cursor: grab; touch-action: none; user-select: none }
.stage:focus-visible { outline-offset: -3px }
.arrival .stage { outline: none }
.stage.is-aimed { cursor: pointer }
.stage canvas { position: absolute; inset: 0; width: 100%; height: 100% }
.plot .stage, .arrival .stage { background: var(--sky) }

.lawn { position: relative; display: flex; flex: 1; flex-direction: column; min-height: 0 }

.pieces { position: absolute; inset: 8px 8px auto; display: flex; flex-wrap: wrap; gap: 4px; margin: 0; padding: 0; list-style: none; pointer-events: none }
.pieces li { margin: 0; padding: 2px 8px; border-radius: 20px; background: rgb(255 253 247 / 0.92); font-size: 0.8rem }
.pieces:has(li:nth-child(5)) li { padding: 0 5px; font-size: 0.68rem }
.pieces .fits-no-box { background: var(--airmail-red); color: white }

.caption {
  display: flex;
  flex: none;
  align-items: center;
  justify-content: space-between;
  gap: 10px;
  height: 54px;
  padding: 0 12px;
  border-bottom: 1px solid var(--rule);
}

.caption p { color: var(--muted-foreground); font-size: 0.88rem; line-height: 1.3 }
.caption p.is-aimed { color: var(--foreground); font-size: 1rem; font-weight: 600 }
.caption button, .caption .row { flex: none }

/* The shelves under the panels */

.shelf { display: flex; flex: none; gap: 8px; height: 116px; padding: 10px 12px; overflow-x: auto }
.shelf p { margin: auto }

.chunk {
  position: relative;
  display: flex;
  flex: none;
  flex-direction: column;
  gap: 0;
  width: 88px;
  padding: 2px 0 3px;
  border: 1px solid var(--rule);
  border-radius: 8px;
  background: #f3f8fa;
  font-size: 0.72rem;
  text-align: center;
}

.chunk canvas { flex: 1; width: 100%; min-height: 0 }
.chunk span { width: 100% }

.chunk em {
  position: absolute;
  inset: 3px 3px auto auto;
  padding: 0 5px;
  border-radius: 4px;
  background: var(--airmail-red);
  color: white;
  font-size: 0.68rem;
  font-style: normal;
}

.chunk:hover { border-color: var(--airmail-blue) }
.chunk[aria-pressed=true], .stamp[aria-pressed=true] { outline: 3px solid var(--foreground) }

.stamp {
  display: grid;
  flex: 1;
  place-content: center;
  justify-items: center;
  gap: 0;
  min-width: 0;
  padding: 0;
  border: 4px dotted var(--paper);
  border-radius: 0;
  background: var(--ink);
  background-clip: border-box;
  color: white;
  font-size: 0.8rem;
  white-space: nowrap;
  transition: opacity 0.15s;
}

.stamp b { font: bold 1.75rem/1.15 var(--font-heading) }
.stamp small { color: inherit; font-size: 0.74rem }
.stamp:hover { filter: brightness(1.12) }
.stamp.is-too-small { filter: grayscale(1); opacity: 0.6 }
.stamp-packet { --ink: #2f7d62 }
.stamp-flat { --ink: var(--airmail-blue) }
.stamp-long { --ink: #7b4a8c }
.stamp-crate { --ink: #b5502a }

/* The packing bench */

.bench > header { flex-wrap: nowrap; min-height: 50px; padding-block: 6px }
.parcels { display: flex; flex-wrap: wrap; justify-content: end; gap: 4px; max-height: 76px; overflow-y: auto }
.parcels button { flex: none; flex-direction: column; gap: 0; height: 36px; padding: 0 6px; border-color: #c9a66b; background: #f6e3bf; line-height: 1.15 }
.parcels small { color: inherit; font-size: 0.7rem; font-weight: normal }
.parcels [aria-pressed=true] { border-color: #6b4a20; background: #6b4a20; color: white }

.worktop {
  position: relative;
  display: flex;
  flex: 1;
  flex-direction: column;
  min-height: 0;
  background: radial-gradient(circle at 50% 45%, #56806f, #35574b);
}

/* The margins keep the picture clear of the buttons that float above and below it. */
.worktop .stage { margin: 22px 0 30px }
.worktop .stage:focus-visible { outline-color: var(--paper) }

.scales {
  position: absolute;
  inset: 10px auto auto 12px;
  display: flex;
  align-items: center;
  gap: 6px;
  padding: 4px 10px;
  border-radius: 20px;
  background: var(--paper);
  font-variant-numeric: tabular-nums;
  pointer-events: none;
}

.empty-box { position: absolute; inset: 10px 12px auto auto; background: var(--paper) }

.gauge { width: 70px; height: 7px; border-radius: 4px; background: var(--rule); overflow: hidden }
.gauge div { height: 100%; background: #2f7d62; transition: width 0.2s }
.scales.is-over { color: var(--airmail-red); font-weight: 600 }
.scales.is-over .gauge div { background: var(--airmail-red) }

.turns {
  position: absolute;
  inset: auto 6px 10px;
  display: flex;
  flex-wrap: wrap;
  justify-content: center;
  gap: 5px;
  pointer-events: none;
}

.turns button { background: var(--paper); pointer-events: auto }

/* The trim comes and goes as a chunk is moved, so nothing else may shift to make room for it. */
.bench { container-type: inline-size }
.bench .caption .row { --gap: 6px; flex-wrap: nowrap }
.caption .trim { flex-direction: column; gap: 0; width: 186px; height: 44px; padding: 0 4px; background: #ffdcec; color: #8f0644; line-height: 1.15 }
.trim small { color: inherit; font-size: 0.75rem; font-weight: normal; white-space: normal }
.caption .trim:disabled { background: #f3efe6; color: var(--muted-foreground); opacity: 1 }

@container (max-width: 500px) {
  .bench .caption { display: grid; grid-template: auto / minmax(0, 1fr); align-content: center; gap: 3px; height: 80px }
  .bench .caption .row { justify-content: end; height: 44px }
  .bench .stage { scroll-margin-bottom: 110px }
  .caption .trim { flex: 1; width: auto; min-width: 0 }
}

/* The postmaster's counter */

.counter { grid-area: 2 / 1 / 3 / 3; flex-direction: row; align-items: center; gap: 6px; min-height: 56px; padding: 6px 12px; outline: none }
.counter button { flex: none }
.offers { display: flex; gap: 6px; margin-right: 8px }
.scores { display: none }
.answer { flex: 1; min-width: 0; font-size: 0.9rem; line-height: 1.35 }

/* The bill */

.receipt { --row-gap: 16px; gap: var(--row-gap); padding: 12px 14px 14px; overflow: hidden auto; outline: none }
.letter { font: italic 1.05rem/1.35 var(--font-heading) }
.letter cite { display: block; margin-top: 4px; color: var(--muted-foreground); text-align: right }
.letter cite::before { content: "— " }

.receipt dl { display: block }
.receipt dl div { display: flex; align-items: baseline; justify-content: space-between; padding: 7px 0; border-top: 1px dashed var(--rule) }
.receipt dt { color: var(--foreground); font-size: 1rem }
.receipt dt small { display: block; color: var(--muted-foreground); font-weight: normal }
.receipt dd { font-size: 1rem; font-variant-numeric: tabular-nums; font-weight: 600 }
.receipt dl .total { border-top: 2px solid var(--foreground) }
.receipt .total dt { font-weight: 600 }
.receipt .total dd { font: bold 1.9rem var(--font-heading) }

.with-help { flex: none; background: var(--airmail-blue); color: white; font-family: var(--font-sans) }
.total .with-help { margin-left: 4px; padding-inline: 4px; font-size: 0.7rem }
.no-best { display: flex; align-items: center; justify-content: center; gap: 8px; font-size: 0.9rem }

.postmark {
  display: grid;
  flex: none;
  place-content: center;
  align-self: center;
  width: 128px;
  height: 128px;
  border: 5px double;
  border-radius: 50%;
  color: var(--airmail-blue);
  font-size: 0.66rem;
  font-weight: bold;
  letter-spacing: 0.1em;
  text-align: center;
  text-transform: uppercase;
  rotate: -9deg;
}

.postmark b { font: bold 2.2rem/1.1 var(--font-heading); letter-spacing: 0 }

.best { display: flex; align-items: baseline; justify-content: space-between }
.receipt footer { display: grid; gap: 8px; margin-top: auto; text-align: center }
.receipt footer .gauge { width: auto }
.receipt .mail { height: 46px; font-size: 1.05rem }

/* The delivery */

/* A reversed column stays scrolled to its end, so the newest charge is just above the total. */
.charges { display: flex; flex-direction: column-reverse; min-height: 0; margin-bottom: calc(-1 * var(--row-gap)); overflow-y: auto }
.receipt .new { animation: slide-in 0.35s }

.verdict {
  margin: 12px 6px;
  padding: 14px;
  border: 5px double;
  border-radius: 10px;
  color: var(--airmail-blue);
  font-size: 1.5rem;
  line-height: 1.15;
  justify-content: center;
  text-align: center;
  rotate: -2.5deg;
  animation: thump 0.3s ease-in;
}

.verdict.is-won { color: #22704f }
.bills { flex: none; --background: var(--paper); --row-background: var(--paper) }
.bills tbody tr:last-child td { font-size: 1.15rem; font-weight: bold }

/* The dialogs */

.confirm p { margin-top: 8px }

dialog.help { width: min(760px, 94vw); max-width: none }
.help header { display: flex; align-items: center; justify-content: space-between }
.help ol { margin: 0 0 20px; padding-left: 1.3em }
.help li + li { margin-top: 8px }
.help section { display: grid; align-content: start; gap: 8px; font-size: 0.9rem }
.help h3 { margin: 0 }
.help .advice { margin-top: 8px }
.help .advice + h3 { margin-top: 20px }
.help .columns { margin-top: 20px }

@keyframes slide-in { from { opacity: 0; translate: 0 -8px } }
@keyframes thump { from { opacity: 0; scale: 1.3 } }

@media (prefers-reduced-motion) {
  .verdict, .receipt .new { animation: none }
}

@media (max-height: 740px) and (min-width: 1121px) {
  .receipt { --row-gap: 8px }
  .letter { font-size: 0.95rem }
  .postmark { width: 104px; height: 104px; font-size: 0.55rem }
  .postmark b { font-size: 1.8rem }
  .receipt .mail { height: 38px }
  .verdict { margin-block: 6px; padding: 6px; font-size: 1.25rem }
  .bills td { height: auto; padding-block: 5px }
}

/* On a tablet the bill moves below the two panels, and on a phone all three are stacked. */

@media (max-width: 1120px) {
  .app { height: auto; min-height: 100dvh }
  .desk:not(.is-mailed) { display: flex; flex-wrap: wrap }
  .desk.is-mailed { grid-template: none / minmax(0, 1fr) }
  .panel { flex: 1 1 40% }
  .receipt, .counter { flex: 1 1 100%; min-width: 0 }
  .stage { flex: none; height: min(46vw, 56dvh); min-height: 280px }
  .lawn, .plot .stage { flex: auto }
  .plot .segmented svg, .turns button:not(.icon) svg, .masthead .row span { display: none }
  .stamp small { font-size: 0.65rem }

  .desk:not(.is-mailed) .receipt { display: grid; grid-template-columns: 1fr auto; align-items: center }
  .letter, .best, .receipt footer { grid-column: 1 / -1 }

  /* The counter keeps to the foot of the window. It grows upward, so that Ask never moves. */
  .counter { position: sticky; bottom: 0; z-index: 1; order: 1; flex-wrap: wrap; gap: 0 6px; padding: 6px 10px; box-shadow: 0 -2px 12px rgb(90 60 20 / 0.3) }
  .answer { flex-basis: 100%; font-size: 0.85rem }
  .answer > .muted { display: none }
  .answer > :last-child { margin-bottom: 6px }
  .scores { display: flex; flex: 1; align-items: center; gap: 10px; white-space: nowrap }
  .scores p { display: grid; font-size: 0.72rem; line-height: 1.15 }
  .scores b { font: bold 1.3rem/1.1 var(--font-heading) }
  .scores p + p { color: var(--airmail-blue) }

  .toasts { --toasts-inset: 12px 12px auto auto }

  /* Whatever is scrolled to, or focused, stops clear of the counter, and a picture with its caption. */
  html:has(.counter) { scroll-padding-bottom: 70px }
  html:has(.quote) { scroll-padding-bottom: 160px }
  .stage { scroll-margin-block: 30px 84px }

  /* A delivery fits the window, and its picture gives way if there's no room for one charge. */
  .app:has(.charges) { height: 100dvh; min-height: 560px }
  .desk:has(.charges) { grid-template-rows: minmax(0, auto) minmax(170px, 1fr) }
  .desk:has(.charges) .stage { flex: initial; min-height: 0 }
}

@media (max-width: 760px) {
  main { padding: 0 8px 12px }
  .notice { margin-inline: 8px }
  .masthead { gap: 0; padding: 6px 8px }
  .masthead h1 { font-size: 1.15rem }
  .masthead .row { --gap: 0 }
  .masthead .row button { width: 31px; min-width: 0; padding: 0 }
  .masthead [role=tablist] { order: 1; width: 100%; font-size: 0.85rem }
  .desk { gap: 10px }
  .panel { flex-basis: 100% }
  .stage { height: 78vw; max-height: 56dvh }
  .panel > header { padding: 8px }
  .scores, .ask { order: 1 }
  .ask svg { display: none }
  .offers { flex-basis: 100%; margin: 0 0 6px }
  .counter .offers button { flex: auto }
  .plot .segmented button, .turns button { padding-inline: 9px }
  .shelf { gap: 5px; height: 104px; padding: 8px }
}
