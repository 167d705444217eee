@import "stet/look";

@palette { color: #e9b44c; gray: warm }

:root { --font-size: 14px; --font-heading: Georgia, "Times New Roman", serif; }

/* The parts come first, as a wide window has them. Layouts, at the end, has every media query. */

/* ## The frame */

main { position: fixed; inset: 0; display: grid; grid-template: auto 1fr auto / 100%; background: #11170f; }
main > header, main > footer { display: flex; align-items: center; gap: 0.4rem 0.9rem; padding: 0.45rem 1rem; }
main > * > p { margin: 0; line-height: 1.2; }

/* The list stands beside the stage, or below it, so it never covers anything. */
.middle { display: grid; grid-template: "stage list" minmax(0, 1fr) "replay list" auto / minmax(0, 1fr) auto; min-height: 0; }

dialog h2 { outline: none; }
.toasts { --toasts-inset: auto 1rem 4.5rem auto; }

/* ## The header */

h1 { margin: 0; font-size: 1.35rem; font-style: italic; font-weight: 500; color: #f7d183; white-space: nowrap; }
.scenes { flex: none; }
.story { flex: 1; }
.tally, .legend { display: flex; gap: 0 1rem; margin: 0; padding: 0; list-style: none; white-space: nowrap; }
.tally b { display: inline-block; min-width: 2ch; text-align: right; color: #f7d183; font-variant-numeric: tabular-nums; }
.tally li:first-child b { min-width: 3ch; }

/* ## The footer */

.toolbar { display: flex; flex: none; align-items: center; gap: 0.4rem; }
footer [aria-pressed="true"], .journeys [aria-current="true"] { background: #f7d183; color: #2a1c05; }
.hints { flex: 1; display: grid; align-items: center; color: #e8dfc8; }
.hints p { grid-area: 1 / 1; margin: 0; line-height: 1.2; }
.hints .spacer { visibility: hidden; }

.dials { display: flex; align-items: center; gap: inherit; }
.memory { display: flex; align-items: center; gap: 0.5rem; margin: 0; white-space: nowrap; }
.memory input { width: 7rem; }
.memory output { width: 5ch; font-variant-numeric: tabular-nums; }

/* ## The stage */

.stage { grid-area: stage; container: stage / inline-size; position: relative; display: grid; place-items: center; overflow: hidden; }
canvas { position: absolute; inset: 0; width: 100%; height: 100%; touch-action: none; cursor: crosshair; }

/* page/tag_places.stet places the tags without measuring anything. It takes a tag to be at most
   24 px high, and 7 px wide for each letter plus 42. It takes the legend to be within 28 px of the
   top, or like the zoom buttons, within 44 px of the bottom. If you make any of those larger, or
   move one, here or in a layout, change its numbers too. */
.legend { bottom: 0.2rem; }
.tag { translate: -50% -100%; white-space: nowrap; }
.legend, .tag { position: absolute; padding: 0.1rem 0.8rem; border-radius: 1rem; background: #11170fd0; font-size: 0.8rem; pointer-events: none; }
.mood::before { content: ""; display: inline-block; width: 0.75em; height: 0.75em; margin-right: 0.4em; border: 2px solid; border-radius: 50%; }

/* The legend goes by the stage's width, since the list may take part of the window's. */
@container stage (max-width: 480px) {
  .legend { gap: 0.5rem; font-size: 0.68rem; }
}

@container stage (max-width: 360px) {
  .legend { gap: 0.3rem; padding-inline: 0.3rem; }
  .legend .mood::before { margin-right: 0.2em; }
}

/* These are the colors in picture/chalk.stet. */
.waiting { color: #dde4ee; }
.led { color: #ffd766; }
.lost { color: #62b4ff; }
.arguing { color: #ff5f93; }
.discovering { color: #6dffb4; }

/* ## The list of journeys */

.journeys { grid-area: list; width: min(23rem, 45vw); padding: 0 0.2rem; overflow-y: auto; outline-offset: -2px; font-variant-numeric: tabular-nums; }
.journeys .in-pane { max-width: 30rem; margin-inline: auto; }

/* A highlighted row is nearly the color of a button, so each has an edge. The margin brings a whole
   row into view with its button. */
.journeys button { border: 1px solid var(--muted-foreground); scroll-margin-block: 0.5rem 5.5rem; }

/* The list is an extra/data_table, which is always narrow enough here to draw its rows as cards.
   Its own cards place and label the cells in their own way, and a journey has seven. So these rules
   undo that, to pack a card into three bands: the name, the standing and the buttons, then the
   figures, and then the times. The row's ::after is the line break after the first band. */
.journeys tbody tr { display: flex; flex-wrap: wrap; align-items: center; gap: 0.2rem 0.5rem; padding: 0.5rem 0.6rem; }
.journeys tbody tr > * { display: flex; flex: none; align-self: center; align-items: center; gap: 0.3rem; order: 1; width: auto; min-height: 0; margin: 0; padding: 0; }
.journeys tbody tr::after { content: ""; order: 2; flex-basis: 100%; }
.journeys tbody .standing { flex: 1 1 0; flex-direction: column; align-items: start; justify-content: center; gap: 0; line-height: 1.15; white-space: normal; }
.journeys tbody .figure { order: 3; margin-right: 0.3rem; font-size: 0.8rem; }
.journeys tbody .moods { display: block; order: 4; flex-basis: 100%; }

/* A cell's ::before is its column's label. Only a figure needs one, and has it just in front. */
.journeys tbody :is(.standing, .moods)::before, .journeys tbody .standing::after { display: none; }
.journeys tbody .figure::before { position: static; width: auto; margin: 0; font-size: inherit; }

.journeys polygon { fill: #f7d183; }
.journeys svg { width: 1.8rem; height: 1.8rem; }
.journeys .waiting { color: #a3a9b1; }
.bar { display: flex; height: 0.5rem; border-radius: 0.25rem; overflow: hidden; background: #ffffff14; }
.bar i { background: currentColor; }
.times { display: grid; grid-template-columns: repeat(3, auto); justify-content: space-between; gap: 0 0.5rem; margin: 0.2rem 0 0; padding: 0; list-style: none; font-size: 0.75rem; }
.times li { margin: 0; }

/* ## A replay */

.replaying::after { content: ""; position: absolute; inset: 0; border: 3px solid #f7d183; pointer-events: none; }
.replaying canvas { cursor: grab; }
.replay { grid-area: replay; display: grid; grid-template: "title title crew crew" "back slider slider time" / auto auto minmax(0, 1fr) auto; align-items: center; gap: 0.2rem 0.6rem; padding: 0.4rem 0.8rem; background: #33290f; white-space: nowrap; font-variant-numeric: tabular-nums; }
.replay h2 { grid-area: title; margin: 0; font-size: 1rem; color: #f7d183; }
.replay p { grid-area: crew; margin: 0; overflow: hidden; text-overflow: ellipsis; white-space: nowrap; text-align: right; font-size: 0.85rem; }
.replay button { grid-area: back; }
.replay input { grid-area: slider; width: 100%; min-width: 0; }
.replay time { grid-area: time; min-width: 15ch; text-align: right; font-size: 0.85rem; }

/* ## Layouts

   There are three, and each builds on the one before. A window gets the last one that fits it.

   Wide     Any window. The header and the footer have a row each.
   Stacked  Up to 980 wide (1200 with touch), or up to 560 high. The header and the footer wrap.
   Compact  Up to 540 wide, or up to 980 wide and 660 high. The controls are smaller too.

   The queries inside a layout say where the list goes, and what gives way to the picture.

   Window, with touch          Layout   The list  Hidden        Also hidden by the list or a replay
   1280 x  720  laptop         Wide     beside
   1180 x  820  tablet         Stacked  beside
    768 x 1024  tablet         Stacked  below
    390 x  780  phone          Compact  below
    375 x  667  phone          Compact  below                   story, hint
    320 x  568  phone          Compact  below     title         story, hint
    844 x  390  phone          Compact  beside    story         hint
    667 x  331  phone          Compact  beside    title, story  hint

   src/layout.tests tries windows just past these sizes, so tell it of a new one. */

/* In any layout, a finger has 44 px on each tool. */
@media (pointer: coarse) {
  .tools { height: auto; padding: 0; }
  .tools button { flex: auto; min-width: 44px; min-height: 44px; }
}

/* Wide, at its narrow end, has little room for the hint. */
@media (max-width: 1080px) {
  .hints { font-size: 0.8rem; }
}

/* Stacked. The story and the hint get rows of their own, and the legend moves to the top. */
@media (max-width: 980px), (max-width: 1200px) and (pointer: coarse), (max-height: 560px) {
  main > header, main > footer { flex-wrap: wrap; justify-content: center; padding-inline: 0.5rem; }
  .story, .hints { flex-basis: 100%; order: 2; text-align: center; font-size: 0.8rem; }
  .legend { top: 0.2rem; bottom: auto; }

  /* The footer has several rows here, and a refusal mustn't cover the tools or Undo. */
  @media (max-width: 800px) {
    .toasts { --toasts-inset: auto 1rem 10.5rem auto; }
  }

  /* The list goes below, and takes no more than leaves the picture a third of the window. */
  @media (max-width: 800px) and (orientation: portrait) {
    .middle { grid-template: "stage" minmax(34dvh, 1fr) "replay" auto "list" minmax(0, auto) / 100%; }
    .journeys { width: auto; height: 32dvh; max-height: 100%; }
    .replay + .journeys { height: 18dvh; }
  }

  /* The story and the hint give way to the list or a replay. */
  @media (max-width: 800px) and (max-height: 760px), (max-height: 560px) {
    main:has(.journeys, .replay) :is(.story, .hints) { display: none; }
  }

  /* A sideways phone never has room for the story. */
  @media (max-height: 560px) and (orientation: landscape) {
    .story { display: none; }
  }
}

/* Compact. The tools have one row and the dials another, or they share one if there's the width. */
@media (max-width: 540px), (max-width: 980px) and (max-height: 660px) {
  main > header, main > footer { gap: 0.25rem 0.5rem; padding-block: 0.25rem; }
  h1 { font-size: 1.1rem; }
  .tally { gap: 0.5rem; font-size: 0.8rem; }
  .journeys-button { padding-inline: 0.5rem; }
  .journeys-button svg, .tools svg { display: none; }
  .replay :is(h2, p) { font-size: 0.8rem; }
  .toolbar, .dials { flex: 1 1 19rem; min-width: 0; max-width: 23rem; }
  .tools, .memory { flex: 1; min-width: 0; }
  .tools button { flex: auto; padding-inline: 0; font-size: 14px; }
  .dials { gap: 0; }
  .memory { gap: 0.3rem; font-size: 14px; }
  .memory input { flex: 1; width: 0; }

  /* The title gives way, though a screen reader still finds it. */
  @media (max-width: 800px) and (max-height: 660px) {
    h1 { position: absolute; clip-path: inset(50%); }
  }

  /* With no title, the two buttons share the top row, and the tally goes under them. */
  @media (max-width: 540px) and (max-height: 660px) {
    .tally { order: 1; flex-basis: 100%; justify-content: center; }
  }
}
