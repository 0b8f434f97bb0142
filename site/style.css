@import "stet/look";

@palette { color: #e0964a; gray: warm }

:root { --font-heading: Georgia, "Iowan Old Style", serif; --radius: 10px; }

html, body { margin: 0; height: 100%; overflow: hidden; background: #3a1d0e; }
canvas { position: fixed; inset: 0; width: 100%; height: 100%; touch-action: none; cursor: crosshair; }
canvas.look { cursor: grab; }

.panel {
  padding: 0.75rem 1rem;
  border-radius: 14px;
  color: #f6e9d6;
  background: rgb(32 17 10 / 88%);
  box-shadow: 0 4px 18px rgb(20 8 0 / 40%);
}

.notice { position: fixed; top: 45%; left: 50%; translate: -50% -50%; }

/* The gaps between the toolbar's parts belong to the wood. */
.toolbar { position: fixed; inset: auto 0 1rem; display: grid; justify-items: center; gap: 0.4rem; pointer-events: none; }
.toolbar .panel { padding: 0.4rem; flex-wrap: nowrap; --gap: 0.25rem; pointer-events: auto; }
.hint { margin: 0; padding: 0.15rem 0.8rem; border-radius: 1rem; font-size: 0.85rem; color: #f6e9d6; background: rgb(32 17 10 / 72%); }

/* Apart from its buttons the summary only tells, so a press on it goes through to the wood. */
.summary { position: fixed; top: 1rem; left: 1rem; width: 21.5rem; pointer-events: none; }
.panel h1 { margin: 0; font-size: 1.25rem; font-weight: 500; line-height: 1.3; }
.panel h2 { margin: 0; font: 600 0.9rem/1.5 var(--font-sans); }
.panel p { margin: 0; }
.census { font-size: 0.8rem; color: #d8bf9e; font-variant-numeric: tabular-nums; }

/* These match the trails in draw/marks.stet. */
.clean { color: #55d0ff; }
.tripped { color: #ff6482; }

.switch { margin: 0.5rem 0 0.3rem; pointer-events: auto; }
.switch button { min-height: 1.75rem; padding: 0 0.6rem; font-size: 0.8rem; }
.no-runs { font-size: 0.8rem; color: #d8bf9e; }

.standings { overflow: visible; border: 0; border-radius: 0; background: none; box-shadow: none; }
.standings table { width: 100%; min-width: 0; margin: 0; font-size: 0.8rem; color: inherit; background: none; }
.standings :is(tr, th, td) { height: auto; border: 0; background: none; box-shadow: none; }
.standings :is(th, td) { padding: 0 0 0 0.6rem; white-space: nowrap; }
.standings :is(th, td):first-child { padding-left: 0; }
.standings :is(th, td):nth-child(2) { width: 100%; }
.standings th { font-size: 0.75rem; font-weight: 400; color: #d8bf9e; }

.scare ul { margin: 0.2rem 0 0; padding: 0; font-size: 0.8rem; }
.scare li { display: grid; grid-template-columns: 4.6rem 1fr; align-items: center; margin: 0; }
.runs { display: grid; grid-template-columns: 1fr minmax(4.2rem, auto); gap: 0.3rem; align-items: center; }
.temper { text-transform: capitalize; }
.figure { text-align: right; color: #d8bf9e; font-variant-numeric: tabular-nums; }
.bar { display: flex; height: 0.45rem; overflow: hidden; border-radius: 1rem; background: rgb(246 233 214 / 14%); }
.bar > span { background: currentColor; transition: flex-grow 0.3s; }

.watched { position: fixed; top: 1rem; right: 1rem; width: 17.5rem; font-size: 0.8rem; }
.watched header { display: flex; justify-content: space-between; align-items: center; margin: -0.2rem -0.5rem 0 0; }
.watched h2 { font: 500 1.1rem/1.3 var(--font-heading); }
.watched .doing { margin-bottom: 0.3rem; font-size: 0.9rem; color: #ffc878; }
.watched .paths { margin-top: 0.4rem; }
.watched .key { color: #d8bf9e; }
.gauge { display: grid; grid-template-columns: 4.6rem 1fr; align-items: center; }
.gauge .bar { color: #ffc878; }

.toolbar .ghost[aria-pressed="true"] { color: #2a1408; background: #ffc878; }
.zoom { position: fixed; right: 0.5rem; bottom: 0.5rem; }

.help { width: min(34rem, 92vw); font-size: 0.9rem; }
.help h2 { font: 500 1.25rem var(--font-heading); }
.help p { color: inherit; }

@media (max-width: 760px) {
  .summary { inset: 0.5rem 0.5rem auto; width: auto; max-width: 21.5rem; padding: 0.5rem 0.75rem; }
  .summary h1 { font-size: 1.05rem; }
  .census { font-size: 0.75rem; }
  .watched { inset: auto auto 7rem 0.5rem; padding-block: 0.5rem; }
  .watched .key, .zoom { display: none; }
  .hint { font-size: 0.75rem; }

  /* The tools' names stay for screen readers, and the hint says what the chosen one does. */
  .segmented span { position: absolute; width: 1px; height: 1px; overflow: hidden; clip-path: inset(50%); }
}

/* A phone on its side has no room for the card under the summary, so it goes beside it. */
@media (max-width: 760px) and (max-height: 460px) {
  .summary { right: calc(48% + 0.25rem); }
  .watched { inset: 0.5rem 0.5rem auto auto; max-width: calc(48% - 0.75rem); }
}
