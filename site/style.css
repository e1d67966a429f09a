@import "stet/look";

@palette { color: #146c86; gray: warm }

:root {
  --font-heading: "Iowan Old Style", "Linux Libertine", Charter, Georgia, serif;
  --radius: 6px;
  --paper: light-dark(#f5f2ea, #171614);
  --retiring: light-dark(#86407d, #e2a6da);
  --kept: light-dark(#0f627a, #7fcfe6);
  --good: light-dark(#58a88a, #3f9474);
  --changed: light-dark(#3f74c4, #7ba6e8);
  --caution: light-dark(#f0b13e, #e0a336);
  --caution-text: light-dark(#875400, #f0c070);
  --bad: light-dark(#c23b2e, #f28378);
  --gone: light-dark(#7d7870, #99948b);
  --blank: light-dark(#e2ddd1, #36332e);
}

html, body { min-height: 100dvh; background: var(--paper) }
code { padding: 0; border: 0; background: none; font-size: 0.8rem; overflow-wrap: anywhere }
p { margin-block: 0 }
h2 { font-family: var(--font-heading); font-size: 1.25rem; overflow-wrap: anywhere }

/* The frame */

.app { max-width: 92rem; margin-inline: auto; padding: 0 clamp(0.6rem, 2vw, 1.5rem) 3rem }
.masthead {
  display: flex;
  flex-wrap: wrap;
  align-items: center;
  gap: 0.25rem 1.25rem;
  padding-block: 0.9rem 0.4rem;
}
.masthead h1 { display: flex; align-items: center; gap: 0.5rem; margin: 0; font-size: 1.6rem }
.masthead h1 svg { color: var(--kept); rotate: 90deg }
.masthead .row { --gap: 0.25rem; margin-inline-start: auto }
.merging { color: var(--muted-foreground) }
.card { min-width: 0; padding: 1.1rem; border-radius: 10px; outline: none }
h2:focus { outline: none }
.eyebrow {
  color: var(--muted-foreground);
  font-size: 0.72rem;
  font-weight: 600;
  letter-spacing: 0.08em;
  text-transform: uppercase;
}

.steps { counter-reset: step }
.steps [role="tab"] { gap: 0.5rem; font-size: 0.95rem }
.steps [role="tab"]::before {
  counter-increment: step;
  content: counter(step) / "";
  display: grid;
  place-content: center;
  width: 1.3rem;
  height: 1.3rem;
  border-radius: 50%;
  background: var(--blank);
  font-size: 0.75rem;
}
.steps [aria-selected="true"]::before { background: var(--kept); color: var(--card) }

.wikitext { font-family: var(--font-mono, monospace); font-size: 0.8rem; height: 15rem }
dialog.roomy { width: min(54rem, 100vw - 1.5rem); max-width: none }
dialog.pinned { margin-top: 4vh; max-height: 92dvh }
dialog .segmented { align-self: start; justify-self: start }
.form-row {
  display: grid;
  grid-template-columns: repeat(auto-fit, minmax(10rem, 1fr));
  align-items: start;
  gap: 0.75rem;
}
.pattern input { font-family: var(--font-mono, monospace) }
.picker { display: grid; gap: 0.375rem }
.picker > span { font-weight: 500 }
.drop-zone.dropping { outline: 2px dashed var(--kept) }

/* Rewrites */

.rewrites { --gap: 0.5rem }
.rewrites h3 { margin: 0; font-size: 1rem }
.rewrites hgroup { flex: 1 1 18rem }
.rewrite {
  display: grid;
  flex: 1;
  grid-template-columns: minmax(0, 1fr) minmax(0, 1fr) auto;
  align-items: start;
  gap: 0.25rem 0.5rem;
}
.rewrite textarea { min-height: 0; max-height: 8rem; font-family: var(--font-mono, monospace) }
.rewrite > button { align-self: center }
.rewrite > p { grid-column: 1 / -1; font-size: 0.85rem }
.approved-rewrites { margin: 0; font-size: 0.85rem }
.approved-rewrites li + li { margin-top: 0.25rem }

/* Defaults */

.defaults textarea { min-height: 0; font-family: var(--font-mono, monospace) }

/* Fields and values */

.retiring-name { color: var(--retiring) }
.kept-name { color: var(--kept) }
.field-value { line-height: 1.35; white-space: pre-wrap }
.became, .left-out { color: var(--muted-foreground); white-space: pre-wrap }
:is(.became, .left-out) code { color: var(--foreground) }
.problem { color: var(--caution-text) }
.problem.is-clash { color: var(--bad) }

/* Verdicts and standings */

.verdict-unused, .standing-waiting { background: var(--blank) }
.verdict-kept, .standing-carried { background: var(--good) }
.verdict-rewritten { background: var(--changed) }
.verdict-dropped, .standing-dropped { background: var(--gone) }
.verdict-lost, .standing-listed { background: var(--caution) }
.verdict-clash, .standing-held { background: var(--bad) }

.mark {
  display: inline-grid;
  flex: none;
  place-content: center;
  width: 16px;
  height: 16px;
  border-radius: 4px;
  color: var(--card);
  font-size: 12px;
  font-weight: 800;
  line-height: 1;
  transition: background 0.25s;
}
.mark.verdict-unused { scale: 0.4; border-radius: 50% }
.mark.verdict-rewritten::before { content: "~" }
.mark.verdict-dropped::before { content: "–" }
.mark.verdict-lost::before { content: "!"; color: #402800 }
.mark.verdict-clash::before { content: "×" }
.marked { display: flex; align-items: center; gap: 0.5rem }
.dot { width: 10px; height: 10px; border-radius: 50% }

.bar { display: flex; gap: 2px; height: 14px; overflow: hidden; border-radius: 4px }
.bar > span { min-width: 4px; transition: flex-grow 0.35s }

.legend {
  display: flex;
  flex-wrap: wrap;
  gap: 0.25rem 1rem;
  margin: 0;
  padding: 0;
  color: var(--muted-foreground);
  font-size: 0.82rem;
  list-style: none;
}
.legend li { display: flex; align-items: center; gap: 0.35rem; margin: 0 }
.legend b { color: var(--foreground); font-variant-numeric: tabular-nums }

.tally { display: flex; flex-wrap: wrap; align-items: center; gap: 0.4rem 1.25rem }
.tally .bar { flex: 1 1 12rem }

/* The board */

.pair-screen {
  display: grid;
  grid-template-columns: 41rem minmax(0, 1fr);
  grid-template-rows: auto 1fr;
  align-items: start;
  gap: 1rem;
}
.board-head, button.board-line {
  display: grid;
  grid-template-columns: minmax(0, 1fr) 250px 1.25rem;
  align-items: center;
  gap: 0.6rem;
  width: 100%;
  padding: 0.25rem 0.5rem;
}
.board-head { align-items: end; font-size: 0.75rem; font-weight: 600 }
button.board-line {
  min-height: 2rem;
  border-top: 1px solid var(--border);
  border-radius: 0;
  text-align: start;
}
:is(button.board-line, .article-choices > button):hover { background: var(--muted) }
:is(button.board-line, .article-choices > button)[aria-current="true"] {
  background: color-mix(in srgb, var(--kept) 11%, transparent);
  box-shadow: inset 3px 0 var(--kept);
}

.wire {
  display: grid;
  grid-template-columns: minmax(0, 1fr) 4rem minmax(0, 1fr);
  align-items: center;
  gap: 0.6rem;
}
.ends { display: grid; line-height: 1.3 }
.verb {
  position: relative;
  margin-bottom: 0.8rem;
  border-bottom: 1.5px dashed;
  color: var(--muted-foreground);
  font-size: 0.7rem;
  line-height: 1.15;
  text-align: center;
}
.verb::after {
  content: "";
  position: absolute;
  right: -2px;
  bottom: -4.5px;
  border: 4px solid transparent;
  border-right: 0;
  border-left: 6px solid;
}
.verb.is-dead-end::after { height: 9px; border-width: 0 0 0 2px }
.stage-approved .verb { border-bottom-style: solid; color: var(--foreground) }
.stage { display: grid; color: var(--muted-foreground) }
.stage-approved .stage { color: var(--kept) }

.marks { display: flex; justify-content: space-evenly }
.titles > span { position: relative; width: 16px; height: 4.9rem }
.titles > span > span {
  position: absolute;
  bottom: -0.4rem;
  left: 7px;
  width: 6rem;
  overflow: hidden;
  color: var(--muted-foreground);
  font-size: 0.7rem;
  font-weight: 400;
  text-overflow: ellipsis;
  white-space: nowrap;
  rotate: -58deg;
  transform-origin: left;
}

.detail { position: sticky; top: 0.75rem; max-height: calc(100dvh - 1.5rem); overflow-y: auto }
.pair-screen > .detail { grid-row: span 2 }
.detail > * { flex-shrink: 0 }
.trials table { width: 100%; table-layout: fixed }
.trials thead th:first-child { width: 24% }
.reasons { min-height: 1.5em }
.typical { font-size: 0.85rem }
.typical p { overflow: hidden; text-overflow: ellipsis; white-space: nowrap }

/* Repairs */

.repairs td button + button { margin-inline-start: 0.25rem }
.placing {
  display: grid;
  grid-template-columns: minmax(0, 1fr) minmax(0, 2fr);
  align-items: start;
  gap: 0.5rem;
}
.placing textarea { min-height: 0; font-family: var(--font-mono, monospace) }
.list.repaired > li { display: grid; grid-template-columns: 1fr 2fr 2fr auto; gap: 0.25rem 1rem }

/* The rewritten articles */

.collect-screen {
  display: grid;
  grid-template-columns: 20rem minmax(0, 1fr);
  align-items: start;
  gap: 1rem;
}
.article-choices { max-height: 60dvh; overflow-y: auto }
.article-choices > button {
  display: flex;
  align-items: center;
  justify-content: space-between;
  gap: 0.5rem;
  width: 100%;
  padding: 0.45rem 0.5rem;
  border-top: 1px solid var(--border);
  border-radius: 0;
  text-align: start;
}
.titled { display: grid; justify-items: start; gap: 0.15rem }
.problems, .changes, .defaulted { margin: 0; padding: 0; list-style: none }
:is(.problems, .changes) li { display: flex; flex-wrap: wrap; align-items: baseline; gap: 0 1rem }

@media (max-width: 860px) {
  .collect-screen { grid-template-columns: minmax(0, 1fr) }
}

@media (max-width: 1150px) {
  .pair-screen { grid-template-columns: minmax(0, 1fr) }
  .pair-screen > .detail { grid-row: auto }
  .detail { position: static; max-height: none }
}

@media (max-width: 640px) {
  .card { padding: 0.75rem }
  .list.repaired > li { grid-template-columns: minmax(0, 1fr); justify-items: start }
  .rewrite { grid-template-columns: minmax(0, 1fr) auto }
  .rewrite > label { grid-column: 1 }
  .board-head { display: none }
  button.board-line {
    grid-template-columns: minmax(0, 1fr) 1.25rem;
    gap: 0.25rem;
    padding-block: 0.5rem;
  }
  .board-line :is(.marks, .bar) { grid-row: 2; justify-content: start; gap: 4px }
}

@media (prefers-reduced-motion: reduce) {
  .mark, .bar > span { transition: none }
}
