@import "stet/look";

/* The parts come first, as they are in a large window. The two sections at the end fit them to the window's size and shape. */
:root {
  /* These are the only values that one layout sets and a smaller one then tightens. */
  --button-side: 10px;
  --notes-top: 96px;
  --notes-gap: 4px;
  --note-padding: 2px 10px;

  /* These say where the camera puts the brass. src/layout.stet works each one out, and src/layout.tests fails if they differ. */
  --brass-radius-by-width: 18.8vw;
  --brass-radius-by-height: 29.4vh;
  --brass-top: 25.5%;
  --brass-top-over-foot: 0.452;
  --controls-height: 276px;
  --highest-brass-foot: 256px;
}

html, body { margin: 0; height: 100%; overflow: hidden; background: #120a06; }
main { color: #f3e6cf; font: 16px/1.35 "Iowan Old Style", Palatino, Georgia, serif; user-select: none; }
canvas { position: fixed; inset: 0; width: 100%; height: 100%; max-width: none; touch-action: none; cursor: crosshair; }

/* Words lie on the desk, and let the pointer through to it. */
header, .tally, footer, #no-gpu { position: fixed; margin: 0; pointer-events: none; text-shadow: 0 1px 4px #000c; }
header { top: 10px; left: 18px; }
header button { min-height: 0; margin-top: 3px; padding: 3px 10px; border: 1px solid #e3b96177; border-radius: 14px; background: #170d08d9; box-shadow: none; color: #e3b961; font: inherit; font-size: 13px; pointer-events: auto; }
main.close h1 { opacity: 0; }
h1 { margin: 0; transition: opacity 0.5s; font: italic 400 24px/1.2 "Iowan Old Style", Palatino, Georgia, serif; color: inherit; }
#no-gpu { inset: 40% 1rem auto; text-align: center; }

/* These show only while the desk is worked by the keyboard. */
.crosshair, #keys { display: none; }
.keying :is(.crosshair, #keys), canvas:focus-visible ~ .crosshair, canvas:focus-visible ~ footer #keys { display: block; }
canvas:focus-visible { outline: none; }
.crosshair { position: fixed; width: 14px; height: 14px; margin: -7px; border: 2px solid #fff4dd; border-radius: 50%; box-shadow: 0 0 0 2px #170d08; pointer-events: none; }

.notes { display: grid; justify-items: center; gap: var(--notes-gap); }
.notes p { margin: 0; padding: var(--note-padding); text-align: center; border-radius: 14px; background: #170d08d0; font-size: 13px; }

.wax-crimson { --wax: #b8182a; }
.wax-gold { --wax: #dba63f; }
.wax-ivory { --wax: #f2e4cc; }
.wax-forest { --wax: #177257; }
.wax-indigo { --wax: #2b49a3; }
.wax-plum { --wax: #832a75; }

.tally { top: 8px; right: 8px; list-style: none; text-align: right; font-size: 12px; line-height: 1.25; font-variant-numeric: tabular-nums; }
.tally li { margin: 0; }
.tally li::after { content: ""; display: inline-block; width: 8px; height: 8px; margin-left: 6px; border-radius: 50%; background: var(--wax); }

footer { inset: auto 8px 10px; display: grid; justify-items: center; gap: 6px; }

.advice, .tally:not(:empty) { padding: 4px 14px; border-radius: 14px; background: #170d08d0; }
.advice { display: grid; justify-items: center; align-content: start; gap: 2px; text-align: center; }
.advice p { margin: 0; font-size: 17px; font-style: italic; }
.advice small { height: 16px; color: #e3b961; font-size: 13px; line-height: 16px; }

.gauge { position: relative; width: 240px; height: 4px; margin: 6px 0; border-radius: 2px; background: linear-gradient(90deg, #ff7a33, #a3412a 45%, #4d5670); }
.gauge .band { position: absolute; top: -3px; height: 10px; border: 1px solid #e3b961; border-radius: 5px; background: #e3b96155; }
.gauge .bead { position: absolute; top: -4px; width: 12px; height: 12px; margin-left: -6px; border-radius: 50%; background: #fff4dd; box-shadow: 0 1px 4px #000; }

.toolbar { display: flex; flex-wrap: wrap; justify-content: center; gap: 4px 18px; padding: 6px 14px; border: 1px solid #d9a44133; border-radius: 26px; background: #170d08d9; pointer-events: auto; }
.toolbar .group { display: flex; flex-wrap: wrap; justify-content: center; align-items: center; gap: 2px; }
.toolbar button { gap: 6px; padding: 0 var(--button-side); border: 0; border-radius: 18px; background: none; box-shadow: none; color: inherit; font: inherit; font-size: 14px; }
.toolbar button:hover { background: #f3e6cf1a; }
.toolbar button[aria-pressed="true"] { background: #e3b961; color: #24140a; text-shadow: none; }

.toolbar button.swatch { width: 28px; height: 28px; min-height: 0; margin: 3px; padding: 0; background: radial-gradient(circle at 34% 30%, #fffa, #fff0 28%), radial-gradient(circle at 40% 36%, #0000 45%, #0008), var(--wax); }
.toolbar button.swatch[aria-pressed="true"] { box-shadow: 0 0 0 2px #170d08, 0 0 0 4px #e3b961; }
.toolbar button:disabled { opacity: 0.35; }

/* The engraving controls. */
.toolbar.bench { justify-content: space-between; gap: 3px 6px; box-sizing: border-box; width: min(100%, 400px); padding: 6px; border-radius: 20px; background: #170d08f7; }
.toolbar.bench .group { flex: auto; gap: 0; }
.toolbar.bench button { flex: auto; min-width: 40px; min-height: 40px; padding: 0 4px; border-radius: 14px; font-size: 13px; }
.bench .choice { border-radius: 14px; background: #f3e6cf12; }
.toolbar.bench .drawer { flex: 1 1 240px; flex-wrap: nowrap; }
.toolbar.bench .drawer button { position: relative; flex: 1; min-width: 0; padding: 3px; }
.drawer svg { width: 100%; max-width: 40px; height: auto; border-radius: 50%; background: radial-gradient(circle at 35% 30%, #f0d089, #b8862f); fill: #3a2308; }
.toolbar .drawer button[aria-pressed="true"] { background: #e3b96133; box-shadow: inset 0 0 0 2px #e3b961; color: inherit; }
.drawer small { position: absolute; right: 0; bottom: 0; width: 13px; border-radius: 50%; background: #170d08; color: inherit; font-size: 10px; line-height: 13px; }
.bench input { flex: auto; width: 64px; min-width: 0; height: 40px; padding: 0 8px; border: 1px solid #e3b96177; border-radius: 14px; background: #0006; color: inherit; font: inherit; text-align: center; user-select: text; }
.bench input[aria-invalid="true"] { border-color: #ff9d80; }
.toolbar.bench form button { flex: none; color: #e3b961; }
#refusal { width: 100%; margin: 0; color: #ff9d80; font-size: 13px; text-align: center; }
.engraving .notes { position: fixed; right: 8px; }

/* ## How large the controls are

   compact      up to 850 wide, or up to 520 high
     low        up to 520 high
     phone      tall, and up to 430 wide
       narrow   up to 389 wide

   Each adds to the one that it's inside. On a phone, the controls have to fit in --controls-height, so if one gains a row or grows, raise that and `controls_height` in src/layout.stet. */

/* Compact: a small window keeps its room for the desk. */
@media (max-width: 850px), (max-height: 520px) {
  :root { --button-side: 7px; }
  h1 { font-size: 20px; }
  .advice p { font-size: 14px; }
  .tally { font-size: 10px; }
  .toolbar { gap: 0 8px; padding: 3px 6px; border-radius: 20px; }
  .toolbar .group { gap: 0; }
  .toolbar button { min-height: 40px; font-size: 13px; }
  .toolbar button.swatch { width: 34px; height: 34px; }
  .toolbar .group:not(.drawer) svg { display: none; }

  /* Low: the engraving controls have shorter rows. */
  @media (max-height: 520px) {
    .toolbar.bench :is(button, input) { height: 33px; min-height: 0; }
    .toolbar.bench .drawer button { height: auto; }
  }

  /* Phone: the engraving controls keep to four rows, and the rest to two. */
  @media (aspect-ratio < 9/10) and (max-width: 430px) {
    .toolbar .group { flex-wrap: nowrap; }
    .toolbar.bench form.group { flex-basis: 104px; min-width: 0; }
    .toolbar.bench .designs { flex-basis: 100%; }

    /* Narrow: those rows only fit with less space at their sides. */
    @media (max-width: 389px) {
      :root { --button-side: 5px; }
      footer { inset-inline: 2px; }
      .toolbar button { min-width: 40px; }
      .toolbar button.swatch { min-width: 0; }
      .toolbar.bench { column-gap: 2px; padding-inline: 3px; }
    }
  }
}

/* ## Where things go around the brass, while Engrave is in hand

   wide           at least 9/10 as wide as it's high
   tall           any other shape
     short        up to 760 high
       smallest   up to 663 high, or narrow

   Each adds to the one that it's inside. 9/10 is also `tall_below` in src/layout.stet. The heights were found by trying, so check a change with the test of every phone's window in src/page_tests/windows.tests, which tries both sides of each. */

/* Wide: the controls lie to the left of the brass, and the notes to its right. */
@media (min-aspect-ratio: 9/10) {
  main { --beside-brass: calc(50vw - min(var(--brass-radius-by-width), var(--brass-radius-by-height)) - 16px); }
  .toolbar.bench, .engraving .notes { bottom: 72px; width: min(var(--beside-brass), 288px); }
  .toolbar.bench { position: fixed; left: 8px; max-height: calc(100vh - 146px); overflow-y: auto; }
  .bench .designs button { min-width: 25%; }
}

/* Tall: the controls and the advice lie under the brass, and the notes above it. A refusal takes the place of the advice, which it would push onto the brass. */
@media (aspect-ratio < 9/10) {
  .engraving .notes { top: var(--notes-top); width: 270px; }
  footer:has(#refusal) .advice { display: none; }

  /* Short: there's only room under the brass for the controls, so the advice or a refusal goes above it. */
  @media (max-height: 760px) {
    .engraving { --notes-top: 94px; --notes-gap: 2px; --note-padding: 1px 8px; }
    .engraving .notes { width: calc(100% - 16px); }
    .engraving .notes p { font-size: 12px; }
    footer { bottom: 4px; gap: 3px; }
    .toolbar.bench { row-gap: 1px; padding-block: 2px; }
    .bench input { min-height: 0; }
    #refusal { left: 50%; width: max-content; padding: 4px 14px; translate: -50%; border-radius: 14px; background: #170d08d0; pointer-events: none; }
    .engraving .advice, #refusal {
      --shrunk-brass-foot: max(100% - var(--controls-height), var(--highest-brass-foot));
      position: fixed;
      bottom: calc(100% + 5px - min(var(--brass-top), var(--brass-top-over-foot) * var(--shrunk-brass-foot)));
    }

    /* Smallest: the title and the tally make way for a note while it shows. */
    @media (max-height: 663px), (max-width: 389px) {
      .engraving { --notes-top: 40px; --notes-gap: 1px; --note-padding: 0 8px; }
      .engraving:is(.keying, :has(#unkept, canvas:focus-visible)) :is(h1, .tally) { display: none; }
    }
  }
}
