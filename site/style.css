@import "stet/look";

@palette { color: #e9b158; gray: cool }

/* White is kept for ice, and amber for warmth and the people who want ice. */
:root {
  --radius: 6px;
  --font-size: 14px;
  --font-heading: Georgia, "Liberation Serif", serif;
  --night: #0b1724;
  --panel: #132435;
  --rule: #294158;
  --ice: #e3f5ff;
  --amber: #f0b860;
}

/* The page is always dark, and the look's grays lean toward the sea. */
:root:has(.dark) {
  --background: var(--night);
  --secondary: #26405a;
  --muted: #1b3046;
  --accent: #2c4966;
  --card: var(--panel);
  --popover: var(--panel);
  --border: var(--rule);
  --muted-foreground: #a9bccd;
}

canvas { display: block; width: 100%; height: auto }
h2, h3 { font-family: var(--font-heading) }
h1, h2, h3, p, dl, dd { margin: 0 }
h2 { font-size: 1.2rem; font-weight: 400 }
h3 { font-size: 1.05rem; font-weight: 400 }

.game { max-width: 1560px; margin-inline: auto; padding: 0 16px 24px }
.panel { background: var(--panel); border: 1px solid var(--rule); border-radius: 10px; overflow: hidden }

.masthead {
  position: sticky;
  top: 0;
  z-index: 2;
  display: flex;
  flex-wrap: wrap;
  align-items: center;
  gap: 6px 32px;
  padding-block: 10px;
  background: var(--night);
}

.masthead h1 { font-size: 1.7rem; font-style: italic; font-weight: 400; color: var(--ice) }
.clock { display: flex; gap: 6px; margin-inline-start: auto }
#date { min-width: 7.2em }
#cash { color: var(--amber) }

.figures { display: flex; gap: 4px 24px }
.figures dt { font-size: 0.68rem; letter-spacing: 0.07em; text-transform: uppercase; color: var(--muted-foreground) }
.figures dd { font: 1.2rem/1.2 var(--font-heading); white-space: nowrap }

.cost { color: var(--amber) }
button.icy { background: var(--ice); color: var(--night) }
button.icy .cost { color: #7a4a00 }

.slider { display: flex; flex: 1; align-items: center; gap: 8px; white-space: nowrap }
.slider span { min-width: 4.3em; font-variant-numeric: tabular-nums }
.slider input { flex: 1; width: 4rem; min-width: 0 }

/* In the port, a row wraps before its slider gets too short, and words that change as the slider is
   dragged don't resize it. */
.port .slider { min-width: 14.5rem }
.port .slider span { min-width: 4.7em }
.pond button { min-width: 12em }

.pond { display: flex; flex-wrap: wrap; align-items: center; gap: 8px 16px; min-height: 54px; padding: 8px 14px; background: #1c3a52 }

.game main, .bulletin { display: grid; grid-template-columns: minmax(0, 4fr) minmax(0, 3fr); gap: 12px; align-items: start }

.port { container-type: inline-size; scroll-margin-top: 7.5rem }
.port [role="tablist"] { flex-wrap: wrap; gap: 0; margin: 0; padding-inline: 6px }
.port [role="tab"] { flex: 1 0 auto; justify-content: center; padding-inline: 6px }
.port [role="tabpanel"] { margin: 0; padding: 0 }

/* Tabs that need two rows go four and three, since a lone name would read as the picture's title. */
@container (width < 35em) {
  .port [role="tab"] { flex-basis: 21%; min-width: max-content }
}

.agency { padding: 8px 14px; border-bottom: 1px solid var(--rule) }
.store, .market { display: grid; gap: 8px; padding: 10px 14px }
.store .figures { flex-wrap: wrap; justify-content: space-between; column-gap: 12px }
.figures small { font: 0.8rem var(--font-sans); color: var(--muted-foreground) }
.controls { display: flex; flex-wrap: wrap; align-items: center; gap: 6px 12px }
.summer { width: 100%; color: var(--muted-foreground) }
.summer b { color: #ffb090 }

.market { border-top: 1px solid var(--rule) }
.market b { color: var(--amber) }
.market progress { flex: 1; width: 4rem }
.market .segmented { display: flex; flex-wrap: wrap; width: 100% }
.market .segmented button { flex: 1 1 auto; padding-inline: 6px }
.market [aria-pressed="true"] { box-shadow: inset 0 0 0 1px var(--amber); opacity: 1 }

.at-sea { display: grid; grid-template-columns: minmax(0, 1fr); gap: 12px }
#yard { touch-action: none }
#yard:focus-visible { outline: 2px solid var(--amber); outline-offset: -2px }
.over-town { cursor: pointer }

.berth { display: grid; gap: 6px; padding: 10px 14px }
.berth + *  { border-top: 1px solid var(--rule) }
.berth fieldset { min-width: 0; margin: 0; padding: 0; border: 0 }
.berth select { width: auto; min-height: 30px; padding-block: 2px }
.berth .controls { min-height: 30px }
.berth .slider { min-width: 9rem }
.whereabouts { flex: 1 1 12rem }
.offers .controls { column-gap: 6px }
.shipyard { padding: 10px 14px }
.clock .run { min-width: 6em }

.towns { --row-background: var(--panel) }
.towns :is(th, td):first-child { padding-inline-start: 14px }
.towns > p { padding: 10px 14px }

/* The bulletin only grows for news that wouldn't fit, so the controls under it seldom move. */
.bulletin { align-items: stretch; margin-bottom: 12px; font: 1.08rem/1.3 var(--font-heading) }
.bulletin p { align-content: center; min-height: 4.3em; padding: 2px 14px; border-radius: 10px }
.news { background: var(--panel); border: 1px solid var(--rule) }
.news .urgent { color: var(--amber) }
.advice { background: #f3e7cb; color: #33271a }

.ledger { grid-column: 1 / -1 }
.ledger header { display: flex; flex-wrap: wrap; align-items: center; justify-content: space-between; gap: 8px; padding: 10px 14px }
.ledger > p { padding: 10px 14px }
.ledger .accounts { --row-background: var(--panel); margin: 0 14px 10px }
.sideways { overflow-x: auto }
#chronicle { min-width: 960px }

/* The four totals read as an equation. */
.balance { flex-wrap: wrap; column-gap: 0 }
.balance div + div { position: relative; padding-inline-start: 2.2rem }
.balance div + div::before { content: "+"; position: absolute; inset: auto auto 0 0.8rem; font-size: 1.1rem }
.balance div:nth-child(2)::before { content: "=" }

.ending {
  display: grid;
  justify-items: center;
  gap: 12px;
  margin-bottom: 12px;
  padding: 24px;
  border-radius: 10px;
  background: #f3e7cb;
  color: #33271a;
  text-align: center;
  outline: none;
  scroll-margin-top: 10rem;
}

.ending h2 { font-size: 2.8rem; font-style: italic }
.ending p { max-width: 36em; font: 1.2rem/1.4 var(--font-heading) }
.ending + main .ledger { order: -2 }

dialog.help { width: min(40rem, 100vw - 2rem); max-width: none }
.help h2 { font-size: 1.7rem; font-style: italic; outline: none }
.help p { margin-block: 0.7em; font: 1.1rem/1.35 var(--font-heading) }
.help b { color: var(--amber) }
.help dl { margin-block: 1em }

/* In one column the port comes first, since that's where a game begins. */
@media (width < 1000px) {
  .game main { grid-template-columns: minmax(0, 1fr) }
  .port { order: -1 }
}

@media (width < 680px) {
  .game { padding-inline: 8px }
  .masthead { top: -2.6rem }
  .masthead h1, .clock { width: 100% }
  .masthead .figures { flex: 1; justify-content: space-between; column-gap: 8px }
  .clock .primary { flex: 1 }
  .bulletin { grid-template-columns: minmax(0, 1fr); gap: 6px; font-size: 1rem }
  .store .figures { display: grid; grid-template-columns: 1fr 1fr }
  .balance dd { font-size: 0.85rem }
  .balance div + div { padding-inline-start: 1.1rem }
  .balance div + div::before { left: 0.3rem; font-size: 0.85rem }
  .pond button { width: 100% }
  .towns :is(th, td) { padding-inline: 3px; font-size: 0.85rem; white-space: normal }
  .towns :is(th, td):first-child { padding-inline-start: 8px }
  .towns :is(th, td):nth-child(5) { padding-inline-start: 10px }
  .towns .link { font-size: inherit; text-align: start; white-space: normal }
  .towns .cost { display: block }
  #chart { min-width: 660px }
}
