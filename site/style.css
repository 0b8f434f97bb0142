@import "stet/look";

@palette { color: #e0964a; gray: warm }

:root { --font-heading: Georgia, "Iowan Old Style", serif; --radius: 10px; }

html, body { margin: 0; height: 100%; overflow: hidden; background: #3a1d0e; }
canvas { position: fixed; inset: 0; width: 100%; height: 100%; touch-action: none; cursor: crosshair; }
canvas.look { cursor: grab; }

.panel {
  padding: 0.75rem 1rem;
  border-radius: 14px;
  color: #f6e9d6;
  background: rgb(32 17 10 / 88%);
  box-shadow: 0 4px 18px rgb(20 8 0 / 40%);
}

.notice { position: fixed; top: 45%; left: 50%; translate: -50% -50%; }

/* The gaps between the toolbar's parts belong to the wood. It's in the middle of the window, unless it
   has to move left to leave the zoom buttons their corner. */
.toolbar { position: fixed; inset: auto 0 1rem; display: grid; grid-template-columns: 1fr auto minmax(var(--zoom-room, 8rem), 1fr); justify-items: center; row-gap: 0.4rem; pointer-events: none; }
.toolbar > * { grid-column: 2; }
.toolbar .panel { padding: 0.4rem; flex-wrap: nowrap; --gap: 0.25rem; pointer-events: auto; }
.hint { margin: 0; padding: 0.15rem 0.8rem; border-radius: 1rem; font-size: 0.85rem; color: #f6e9d6; background: rgb(32 17 10 / 72%); }

/* Apart from its buttons the summary only tells, so a press on it goes through to the wood. */
.panels { position: fixed; inset: 1rem; display: flex; justify-content: space-between; align-items: start; pointer-events: none; }
.panels > .panel { min-width: 0; max-width: 100%; }
.panels > .watched { min-width: min-content; }
.panels button, .watched { pointer-events: auto; }
.summary { width: 21.5rem; }
.summary header { display: flex; justify-content: space-between; align-items: center; margin: 0.5rem 0 0.3rem; }
.fold { display: none; }
.panel h1 { margin: 0; font-size: 1.25rem; font-weight: 500; line-height: 1.3; }
.panel h2 { margin: 0; font: 600 0.9rem/1.5 var(--font-sans); }
.panel p { margin: 0; }
.census { font-size: 0.8rem; color: #d8bf9e; font-variant-numeric: tabular-nums; }

/* These match the trails in draw/marks.stet. */
.clean { color: #55d0ff; }
.tripped { color: #ff6482; }

.switch { flex: none; }
.switch button { min-height: 1.75rem; padding: 0 0.6rem; font-size: 0.8rem; }
.no-runs { font-size: 0.8rem; color: #d8bf9e; }

.standings { overflow: visible; border: 0; border-radius: 0; background: none; box-shadow: none; }
.standings table { width: 100%; min-width: 0; margin: 0; font-size: 0.8rem; color: inherit; background: none; }
.standings :is(tr, th, td) { height: auto; border: 0; background: none; box-shadow: none; }
.standings :is(th, td) { padding: 0 0 0 0.6rem; white-space: nowrap; }
.standings :is(th, td):first-child { padding-left: 0; }
.standings :is(th, td):nth-child(2) { width: 100%; }
.standings th { font-size: 0.75rem; font-weight: 400; color: #d8bf9e; }

.scare ul { margin: 0.2rem 0 0; padding: 0; font-size: 0.8rem; }
.scare li { display: grid; grid-template-columns: 4.6rem 1fr; align-items: center; margin: 0; }
.runs { display: grid; grid-template-columns: 1fr minmax(4.2rem, auto); gap: 0.3rem; align-items: center; }
.temper { text-transform: capitalize; }
.figure { text-align: right; color: #d8bf9e; font-variant-numeric: tabular-nums; }
.bar { display: flex; height: 0.45rem; overflow: hidden; border-radius: 1rem; background: rgb(246 233 214 / 14%); }
.bar > span { background: currentColor; transition: flex-grow 0.3s; }

.legend { display: flex; gap: 0.7rem; margin: 0.35rem 0 0; padding: 0; font-size: 0.75rem; white-space: nowrap; }
.legend li { display: flex; gap: 0.3rem; align-items: center; margin: 0; }

/* A coat is shown on the cream of a path, or the darkest would be lost. */
.coats span:first-child { width: 1.3rem; height: 0.85rem; border: 1.5px solid #f0dcb0; border-radius: 50%; }

/* These match the tints in draw/records.stet. */
.tints span { width: 0.75rem; height: 0.75rem; border-radius: 3px; }
.more-clean { background: #4a5cb0; }
.more-tripped { background: #bc2c38; }
.as-many { background: #bca4a0; }

.watched { width: 19rem; font-size: 0.8rem; }
.watched header { display: flex; justify-content: space-between; align-items: center; margin: -0.2rem -0.5rem 0 0; }
.watched .switch { display: none; }
.watched .switch button { padding: 0 0.45rem; }
.watched h2 { flex: 1; font: 500 1.1rem/1.3 var(--font-heading); }
.watched .doing { margin-bottom: 0.3rem; font-size: 0.9rem; color: #ffc878; }
.watched .key { margin-top: 0.4rem; color: #d8bf9e; }
.pair { display: flex; gap: 0.6rem; align-items: center; }
.pair > :first-child { flex: 1; }
.pair:has(.doing) { align-items: baseline; }
.ants { white-space: nowrap; font-variant-numeric: tabular-nums; }
.part + .part { margin-top: 0.5rem; padding-top: 0.45rem; border-top: 1px solid rgb(246 233 214 / 16%); }
.part :is(dl, dt, dd) { margin: 0; font-size: inherit; font-weight: inherit; }
.part dt { color: #d8bf9e; }
.part dd { font-variant-numeric: tabular-nums; }
.shares { display: flex; justify-content: space-between; gap: 0; }
.shares > div { display: block; }
.shares dd { font-size: 1rem; }
.part .verdicts { margin-top: 0.15rem; display: grid; grid-template-columns: 1fr 1fr; gap: 0 1.2rem; }
.verdicts > div { display: flex; justify-content: space-between; }

/* These match the signs in draw/verges.stet. */
.sign { display: inline; width: 0.9rem; height: 0.9rem; margin-right: 0.35rem; vertical-align: -0.15rem; fill: none; stroke: currentColor; stroke-width: 3; }
.sign polygon { fill: currentColor; }
.sign.on_trial { color: #ffe84a; }
.sign.needed { color: #ffffff; }
.sign.too_costly { color: #ff5ad2; }
.sign.worth_it { color: #6ee878; }

.gauge { display: grid; grid-template-columns: 4.6rem 1fr; align-items: center; }
.gauge .bar { color: #ffc878; }

.toolbar .ghost[aria-pressed="true"] { color: #2a1408; background: #ffc878; }
.zoom { position: fixed; right: 0.5rem; bottom: 0.5rem; }

/* A button that's off keeps a solid ground, or the litter would swallow it. */
.zoom button:is(:disabled, [aria-disabled="true"]) { opacity: 1; color: #9c8872; background: #20110a; }

.help { width: min(34rem, 92vw); font-size: 0.9rem; }
.help h2 { font: 500 1.25rem var(--font-heading); outline: none; }
.help h3 { font: 500 1.05rem var(--font-heading); }
.help p { color: inherit; }
.help ul { margin: 0; padding: 0; list-style: none; }

/* In a small window the card shows one part at a time, and the summary folds to make room. */
@media (max-width: 760px), (max-height: 480px) {
  .panels { inset: 0.5rem 0.5rem 4.2rem; gap: 0.4rem; }
  .summary { padding: 0.4rem 0.75rem; }
  .summary h1 { font-size: 1.05rem; }
  .census { font-size: 0.75rem; }
  .toolbar { bottom: 0.5rem; }

  .watched { width: 23.5rem; min-height: 6.9rem; padding: 0.25rem 0.75rem; line-height: 1.3; }
  .watched header { margin-top: 0; }
  .watched h2 { font-size: 0.95rem; line-height: 1.1; }
  .watched .switch, .part.shown { display: flex; }
  .part, .watched .key { display: none; }
  .part { flex-direction: column; gap: 0.15rem; }
  .part + .part { margin: 0; padding: 0; border: 0; }
  .watched .doing { margin: 0; }

  main:has(.watched) :is(h1, .census, .hint, .summary:not(.open) .scores) { display: none; }
  main:has(.watched) .summary { padding-block: 0.25rem; }
  main:has(.watched) .summary header { margin: 0 -0.5rem; }
  main:has(.watched) .scores { margin-top: 0.2rem; }
  main:has(.watched) .fold { display: inline-flex; }
  .open .fold { rotate: 180deg; }
}

/* The toolbar is too long for a narrower window, so "Show records" keeps just its icon. Its name stays
   for screen readers. */
@media (max-width: 900px) {
  .toolbar .records { padding-inline: 0.5rem; }
  .records span { position: absolute; width: 1px; height: 1px; overflow: hidden; clip-path: inset(50%); }
}

/* A phone has no room for zoom buttons, and can pinch instead, so the toolbar gets the whole width. */
@media (max-width: 760px) {
  .zoom { display: none; }
  .toolbar { --zoom-room: 0px; }
  .hint { font-size: 0.75rem; }

  /* The tools' names stay for screen readers, and the hint says what the chosen one does. */
  .toolbar .segmented span { position: absolute; width: 1px; height: 1px; overflow: hidden; clip-path: inset(50%); }
}

/* On the narrowest phones, the toolbar only fits with no gaps between its buttons. */
@media (max-width: 360px) {
  .toolbar .panel { --gap: 0; }
}

/* In the shortest windows the census gives its line to the key of tints, or the summary would reach
   the hint. */
@media (max-height: 360px) {
  .summary:has(.tints) .census { display: none; }
}

/* On an upright phone the watched territory is between the two panels, or else below both. No narrow
   window has room for them side by side, so in a very short one the open summary is cut off. */
@media (max-width: 760px) and (min-height: 461px), (max-width: 479px) {
  .panels { flex-direction: column; }
  .summary { overflow: hidden; }
  .watched { flex: none; }
  .panels.keep-high { justify-content: start; }
}

/* A close-up fills a wide window from top to bottom, so the tools step aside into a corner. Moving
   the camera instead would change where the wild hawks fly. */
@media (min-width: 1024px) and (min-height: 481px) and (orientation: landscape) {
  main:has(.watched) .toolbar { grid-template-columns: 1rem auto; justify-items: start; }
  main:has(.watched) .toolbar .panel { display: grid; grid-template-columns: 1fr repeat(3, auto); }
  main:has(.watched) .toolbar .segmented { grid-column: 1 / -1; }
  main:has(.watched) .records { justify-self: start; }
}
