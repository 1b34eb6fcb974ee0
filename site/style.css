@import "stet/look";

/* The build works out the page's colors from this one. `stet doc PAGE-PARTS.look` has the other settings, and the classes. */
@palette { color: #25598c; gray: cool }

.welcome {
  display: grid;
  grid-template-columns: repeat(auto-fit, minmax(min(20rem, 100%), 1fr));
  place-content: center;
  align-items: center;
  gap: 2rem 4rem;
  max-width: 62rem;
  min-height: 100dvh;
  margin-inline: auto;
  padding: 2rem 1.5rem;
}
.welcome h1 { font-size: 2.5rem; line-height: 1.1 }
.emblem { display: grid; grid-template-columns: 3fr 1fr 2fr 6fr; gap: 5px; height: 3.5rem; margin-block: .5rem }
.welcome .brand { display: flex; align-items: center; gap: .5rem; font-weight: 600; color: var(--primary-text) }

.sign-in { width: 100%; max-width: 24rem; margin-inline: auto }
.signed-out { visibility: hidden }
.sign-in-again { width: 26rem; border: 0; background: none; box-shadow: none }
.sign-in-again[open] { display: grid; gap: 1rem }
.sign-in-again > .row { order: -1 }
.sign-in-again::backdrop { background: var(--background) }
fieldset[name=code] { display: contents }

.narrow > :is(form, .list) { max-width: none }
[role=combobox] { width: 100% }
.progress { display: flex; align-items: center; justify-content: end; gap: .6rem; white-space: nowrap }
.progress progress { width: 5rem }

/* A case's screen */
.panes { display: grid; grid-template-columns: minmax(0, 1fr) 21rem; align-items: start; gap: 1.5rem }
.case-heading h1 { overflow-wrap: anywhere }
.places-menu [role=menuitem] { white-space: normal; overflow-wrap: anywhere }
.written { white-space: pre-line; overflow-wrap: anywhere }
.request { display: flex; flex-wrap: wrap; align-items: center; gap: .5rem .75rem }
.request > div { flex: 1 1 16rem }
.request button { background: var(--card) }
.capitalized { display: block }
.capitalized::first-letter { text-transform: uppercase }

/* Evidence */
.kind { flex: none; width: 1rem; height: 1rem; color: light-dark(oklch(.52 .14 var(--hue)), oklch(.78 .12 var(--hue))) }
.kind-fracture { --hue: 25 }
.kind-deposits { --hue: 65 }
.kind-surface { --hue: 125 }
.kind-shape { --hue: 170 }
.kind-stress { --hue: 225 }
.kind-structure { --hue: 265 }
.kind-strength { --hue: 305 }
.kind-chemistry { --hue: 350 }
.lost .kind { color: var(--muted-foreground); opacity: .25 }
.lamps { display: flex; flex: none; gap: 3px }
.lamps > span { display: flex }

.kind-chip { display: inline-flex; align-items: center; gap: .3rem; padding: .1rem .5rem; border-radius: 1rem; background: var(--muted); white-space: nowrap }
.kind-chip .kind { width: .875rem; height: .875rem }
.picker { display: grid; grid-template-columns: repeat(auto-fill, minmax(9.25rem, 1fr)); gap: .4rem .5rem }
.picker label { display: flex; align-items: center; gap: .4rem; font-weight: 400; white-space: nowrap }

/* Drawings of the shaft */
.bench {
  margin-inline: 0;
  padding: 1rem 1.25rem .75rem;
  border: 1px solid var(--border);
  border-radius: var(--radius);
  background: var(--card);
}
.bench figcaption { display: flex; flex-wrap: wrap; justify-content: space-between; gap: 0 1rem; margin-top: .5rem; font-size: .8125rem; color: var(--muted-foreground) }
.shaft { display: flex; align-items: start; gap: 8px; overflow-x: auto; padding: 4px }
.piece { --metal-height: 3.5rem; container-type: inline-size; position: relative; display: grid; grid-template-columns: 100%; flex-basis: 0; justify-items: center; gap: .3rem; min-width: 4.75rem; padding: 0 }
.piece .lamps { display: grid; grid-template-columns: repeat(4, auto) }
@container (min-width: 10rem) {
  .piece .lamps { display: flex }
}
.piece .length { font-size: .8125rem; font-variant-numeric: tabular-nums; white-space: nowrap }
.piece .metal { display: grid; place-items: center; width: 100%; height: var(--metal-height); font-size: 1.125rem }
button.piece:is(:hover, [aria-pressed=true]) .metal { --tint: .05 }
.metal {
  --tint: .012;
  border-radius: 2px;
  background: var(--marks, none), linear-gradient(
    oklch(.66 var(--tint) 250), oklch(.95 var(--tint) 250) 28%, oklch(.82 var(--tint) 250) 58%,
    oklch(.56 var(--tint) 250) 92%, oklch(.66 var(--tint) 250));
  color: #17212b;
}
.metal.broken { clip-path: polygon(9px 0, 100% 0, 100% 100%, 5px 100%, 13px 84%, 2px 70%, 11px 55%, 0 38%, 12px 24%, 3px 12%) }
.metal.spent { --marks: repeating-linear-gradient(135deg, #0003 0 2px, #fff5 2px 7px); opacity: .6 }
/* Each place takes the hundredths of its piece that its bar and its label need, in the first row where those are free. */
.places { --piece-rem: 4.75; display: grid; grid-template-columns: repeat(100, 1%); grid-auto-flow: dense; align-items: start; row-gap: .3rem; width: 100% }
/* --piece-rem is a width that the piece has at least, as a number, since not every browser can divide by a length. */
@container (min-width: 9rem) { .places { --piece-rem: 9 } }
@container (min-width: 13rem) { .places { --piece-rem: 13 } }
@container (min-width: 18rem) { .places { --piece-rem: 18 } }
@container (min-width: 25rem) { .places { --piece-rem: 25 } }
@container (min-width: 34rem) { .places { --piece-rem: 34 } }
@container (min-width: 45rem) { .places { --piece-rem: 45 } }
@container (min-width: 55rem) { .places { --piece-rem: 55 } }
@container (min-width: 66rem) { .places { --piece-rem: 66 } }
/* A place is a band on the metal, and a bar with its name below. --from, --to and the next three are fractions of the piece. */
.place {
  --label-width: min(var(--label-rem) / var(--piece-rem), 1);
  --label-from: clamp(0, (var(--from) + var(--to) - var(--label-width)) / 2, 1 - var(--label-width));
  --margin: calc(.25 / var(--piece-rem));
  --first: max(round(down, (min(var(--from), var(--label-from)) - var(--margin)) * 100, 1), 0);
  --last: min(round(up, (max(var(--to), var(--label-from) + var(--label-width)) + var(--margin)) * 100, 1), 100);
  display: grid;
  grid-column: calc(var(--first) + 1) / calc(var(--last) + 1);
  grid-template-columns: 100%;
  gap: 2px;
}
/* The bar and the label are placed from the piece's left edge. */
.place > * { position: relative; left: calc(var(--first) * -1cqw) }
.place::before, .place-bar { width: max(2px, (var(--to) - var(--from)) * 100cqw); margin-left: min(var(--from) * 100cqw, 100cqw - 2px); background: var(--primary) }
.place::before { content: ""; position: absolute; top: 0; left: 0; height: var(--metal-height); opacity: .6; mix-blend-mode: color }
.place-bar { height: 5px; border-radius: 2px }
/* The name is centered on its bar, as far as that keeps it under the piece. */
.place-label {
  --middle: calc((var(--from) + var(--to)) * 50cqw);
  display: grid;
  justify-self: start;
  max-width: calc(var(--label-width) * 100cqw);
  translate: clamp(0px, var(--middle) - 50%, 100cqw - 100%);
  font-size: .8125rem;
  line-height: 1.2;
  text-align: center;
  white-space: normal;
  overflow-wrap: anywhere;
}
.place-name { font-weight: 500; color: var(--primary-text) }
.place small { font-size: .6875rem; color: var(--muted-foreground) }
.gone { flex-basis: 100%; overflow-wrap: anywhere }

/* Tests */
.tests { display: grid; gap: 1.75rem }
.standing { --tone: var(--muted-foreground) }
.is-safe { --tone: light-dark(#17743f, #6fd49a) }
.is-held { --tone: light-dark(#9a5700, #f0b95e) }
.standing > h2 { display: flex; align-items: center; gap: .5rem; margin-bottom: .6rem; font-size: 1rem }
.standing > h2 svg { color: var(--tone) }
.standing > ul { display: grid; gap: .6rem; margin: 0; padding: 0; list-style: none }
.test { display: grid; gap: .6rem; padding: .9rem 1.1rem; overflow-wrap: anywhere }
.test > header { display: flex; flex-wrap: wrap; align-items: start; gap: .5rem; margin: 0 }
.test hgroup { flex: 1 1 14rem }
.test p, .report p, .log p { margin: 0 }
.test h3 { font-size: 1rem }
.test .test-place { display: flex; align-items: center; gap: .3rem; font-size: .875rem; color: var(--primary-text) }
.test-place svg { flex: none }
.spec { display: grid; grid-template-columns: auto 1fr; align-items: center; gap: .35rem .75rem; margin: 0; font-size: .8125rem }
.spec dt { color: var(--muted-foreground) }
.spec dd { display: flex; flex-wrap: wrap; gap: .25rem; margin: 0 }
.verdict { color: var(--tone); font-size: .875rem }

/* The suggested order */
.plan > header { display: flex; align-items: center; justify-content: space-between; margin: 0 }
.plan h2 { font-size: 1rem }
.plan ol { display: grid; gap: .6rem; margin: 0; padding: 0; list-style: none; counter-reset: step }
.plan li { display: flex; align-items: center; gap: .75rem; counter-increment: step; overflow-wrap: anywhere }
.plan li::before {
  content: counter(step);
  display: grid;
  flex: none;
  place-items: center;
  width: 1.6rem;
  height: 1.6rem;
  border-radius: 50%;
  background: var(--primary);
  color: var(--primary-foreground);
  font-size: .8125rem;
}
.plan li.is-cut::before { border: 1px dashed var(--muted-foreground); background: none; color: inherit }
.plan li > div { display: grid; flex: 1 }
.plan li small { color: var(--muted-foreground) }

/* Findings and the log */
.finding { display: grid; justify-items: start; gap: .35rem; padding-inline-start: .75rem; border-inline-start: 2px solid var(--border); break-inside: avoid }
.photo { display: block; max-width: min(100%, 20rem); max-height: 14rem; border-radius: var(--radius) }
.log { display: grid; gap: 1rem; max-width: 48rem; margin: 0; padding: 0; list-style: none }
.log li { display: flex; gap: .75rem }
.log li > svg { flex: none; box-sizing: content-box; width: 1rem; height: 1rem; padding: .45rem; border-radius: 50%; background: var(--muted) }
.log li > div { display: grid; justify-items: start; gap: .15rem; overflow-wrap: anywhere }
.change { padding-inline-start: .75rem; border-inline-start: 2px solid var(--border) }
.change .spec { align-items: baseline; gap: .1rem .75rem; font-size: .875rem }

/* The report */
.report { display: grid; grid-template-columns: minmax(0, 1fr); gap: 1.5rem; max-width: 50rem; padding: clamp(1rem, 4vw, 2rem); overflow-wrap: anywhere }
.report > header { display: flex; align-items: center; justify-content: space-between; margin: 0 }
.report > section { display: grid; grid-template-columns: minmax(0, 1fr); gap: .4rem; margin: 0; padding: 0; border: 0 }
.report h3 { margin: 0 }
.report td, .report td * { white-space: normal }
.report > .conclusion { padding: 1rem 1.25rem; border-radius: var(--radius); background: color-mix(in oklab, var(--primary) 10%, transparent) }
@media print {
  [role=tablist], .case-heading button, .report button, .request { display: none }
  .report { max-width: none; padding: 0; border: 0 }
  .shaft { flex-wrap: wrap }
  .metal, .place { print-color-adjust: exact }
}

/* Dialogs */
dialog.job { width: 44rem; max-width: calc(100vw - 1.5rem) }
dialog.job > h2 { margin-bottom: 1rem; overflow-wrap: anywhere }
dialog.job form > p { margin: 0 }
.fields { display: grid; grid-template-columns: repeat(auto-fit, minmax(10rem, 1fr)); gap: 1rem }
.choices { display: grid; gap: .5rem }
.choices label { display: flex; align-items: center; gap: .75rem; padding: .5rem .75rem; border: 1px solid var(--border); border-radius: var(--radius) }
.choices label:has(:checked) { border-color: var(--primary) }
.choices small { display: block; overflow-wrap: anywhere }
.preview { padding: .75rem; border-radius: var(--radius); background: var(--muted) }
.preview .shaft { min-height: 6.5rem }
.preview .shaft > p { margin: auto }
.preview .piece { --metal-height: 2.5rem }
.preview input { width: 100% }
@media (min-width: 36rem) {
  .fields.lead { grid-template-columns: 2fr 1fr }
}

/* The family tree */
.family { --row-width: 33rem; overflow-x: auto; padding: .5rem }
/* The tree indents each of its first 24 levels by 1rem, so a deep one scrolls sideways. */
.family [role=tree] { min-width: calc(var(--row-width) + min(var(--depth), 24) * 1rem) }
.family [role=treeitem] { height: 2.5rem }
.relative { display: flex; flex: 1; align-items: center; gap: .75rem; min-width: 0; padding-block: .4rem }
.relative .size { font-variant-numeric: tabular-nums; white-space: nowrap }
.relative .fate { flex: 1; overflow: hidden; font-size: .8125rem; color: var(--muted-foreground); text-overflow: ellipsis; white-space: nowrap }
.track { position: relative; flex: none; width: 11rem; height: 1rem; border-radius: 2px; background: var(--muted) }
.track .metal { position: absolute; inset-block: 0; min-width: 2px; --tint: .05 }
.cut-up .metal { --tint: 0; opacity: .35 }
.cut-up .lamps { opacity: .45 }
.story h3 { font-size: .875rem }
.story .sum { padding: .5rem .75rem; border-radius: var(--radius); background: var(--muted); font-size: .875rem }
.holdings, .served { display: grid; gap: .4rem; margin: 0; padding: 0; list-style: none }
.holdings li { display: flex; gap: .5rem }
.holdings .kind { margin-top: .2rem }
.holdings .lost .capitalized { color: var(--muted-foreground); text-decoration: line-through }
.holdings small { color: var(--muted-foreground) }
.served li { display: flex; align-items: center; justify-content: space-between; gap: .5rem }

@media (max-width: 64rem) {
  .panes { grid-template-columns: minmax(0, 1fr) }
  .plan { order: -1 }
}
@media (max-width: 44rem) {
  .test > header { display: contents }
  .test > header > :not(hgroup) { order: 1; justify-self: start }
  .test button.ghost { background: var(--muted) }
  .family { --row-width: 17rem }
  .relative .fate, .relative .lamps { display: none }
  .track { width: 6rem; margin-inline-start: auto }
}
