@import "stet/look";

@palette { color: #4a47a3; gray: warm }

:root {
  --font-heading: "Iowan Old Style", Charter, Georgia, "Liberation Serif", serif;
  --font-size: 15px;
}

/* ## What the screens share */

textarea { min-height: 6rem }
dialog:has(> form) { width: 34rem }
h1, h2, h3 { overflow-wrap: anywhere }

/* Text that someone typed keeps its line breaks, and can't widen the page. */
.written { margin-block: 0; white-space: pre-wrap; overflow-wrap: anywhere }

/* A row's title is a link that covers the whole row. */
.list > li:has(.row-title) { position: relative; align-items: start; padding-block: 1rem }
.list > li > div { min-width: 0 }
.row-title { font: 600 1.1rem var(--font-heading); color: inherit; text-decoration: none; overflow-wrap: anywhere }
.row-title::after { content: ""; position: absolute; inset: 0 }
.list > li:has(.row-title) button { position: relative }
.row-title:hover { color: var(--primary-text) }
.excerpt { margin-block: .15rem; overflow: hidden; white-space: nowrap; text-overflow: ellipsis; contain: inline-size }

.sequel { margin-block: .5rem 0 }

.back { display: inline-flex; align-items: center; gap: .3rem; margin-bottom: .5rem; text-decoration: none }

.eyebrow { font: 600 .75rem var(--font-sans); letter-spacing: .05em; text-transform: uppercase; color: var(--muted-foreground) }
.overview { --column-width: 22rem }
.appeal-counts .overview { column-gap: 2.5rem }
.appeal-counts .wrap { min-width: 0; overflow-wrap: anywhere }

/* A screen that has one column of text is narrower. */
main:has(.post, .rule, .queue, .flags) { max-width: 54rem }

/* ## Posts and cases */

.post {
  display: grid; grid-template-columns: auto minmax(0, 1fr); gap: .25rem .75rem; align-items: center;
  padding-block: 1.1rem; border-top: 1px solid var(--border);
}
.post > :not(:first-child) { grid-column: 2 }
.post > * { margin: 0; max-width: none }
main:has(.post) > form { max-width: none }
.removal { padding: .5rem .75rem; border: 1px dashed var(--input); border-radius: var(--radius); color: var(--muted-foreground) }

.list .removal { margin-top: .5rem }
.list .removal p { flex: 1 1 14rem; margin: 0; overflow-wrap: anywhere }

/* No name can pass for the badge: it has no color, even in an emoji, and can't draw outside its box. */
.author bdi { display: inline-block; max-width: 100%; overflow: clip; text-overflow: ellipsis; overflow-wrap: anywhere; filter: grayscale(1) }
.post strong { min-width: 0 }
.role-badge {
  display: inline-block; margin-inline-end: .4em; padding-inline: .45rem .6rem; border: 1px solid transparent; border-radius: 1rem;
  font: 600 .75rem/1.25rem var(--font-sans); background: var(--primary); color: var(--primary-foreground);
  print-color-adjust: exact;
}
.role-badge svg { width: 1.1em; height: 1.1em; margin-inline-end: .25em; vertical-align: -.2em }

/* Radio buttons that are drawn as cards. */
.options { display: grid; gap: .5rem; padding: 0; border: 0 }
.option {
  display: flex; align-items: start; gap: .75rem; width: auto; padding: .75rem 1rem;
  border: 1px solid var(--border); border-radius: var(--radius); cursor: pointer; overflow-wrap: anywhere;
}
.option:hover { background: var(--muted) }
.option:has(:checked) { border-color: var(--ring); background: var(--selected) }
.option input { flex: none; margin-top: .2rem }
.option small { display: block; color: var(--muted-foreground) }

.choices { grid-template-columns: repeat(auto-fit, minmax(13rem, 1fr)) }
.option.keep:has(:checked) { border-color: var(--success); background: var(--success-soft) }
.option.remove:has(:checked) { border-color: var(--destructive); background: var(--destructive-soft) }

/* The topics or a case, with the rules beside them. */
.forum, .bench { display: grid; grid-template-columns: minmax(0, 1fr); gap: 1.5rem 2.5rem; align-items: start }
.forum > aside, .bench > aside > * { --gap: .75rem; padding: 1.25rem; border-radius: var(--radius); background: var(--muted) }
.bench > aside > :first-child { --gap: .25rem; background: var(--selected) }
@media (width >= 52rem) {
  .forum, .bench { grid-template-columns: minmax(0, 1fr) 20rem }
  .bench > aside { order: 1 }
}

/* On a phone, a case's rule comes before it, and the notes come after. */
@media (width < 52rem) {
  .bench > aside { display: contents }
  .bench .notes { order: 1 }
}

.flagged { display: grid; gap: .75rem; margin: 0; padding: 1.25rem 1.5rem; border: 1px solid var(--border); border-radius: var(--radius); background: var(--card) }
.flagged details { border: 0; padding: 0 }
.flagged figcaption { color: var(--muted-foreground); overflow-wrap: anywhere }
.flagged blockquote { margin: 0; padding: 0; border: 0; font: 1.3rem/1.5 var(--font-heading); color: inherit }

.verdicts { display: grid; grid-template-columns: repeat(auto-fit, minmax(13rem, 1fr)); gap: .5rem }
.verdict { display: flex; align-items: center; gap: .75rem; padding: .75rem 1rem; border-radius: var(--radius); background: var(--muted) }
.verdict > div { display: grid; flex: 1; overflow-wrap: anywhere }
.verdicts:has(.remark) { align-items: start }
.verdict:has(.remark) { flex-wrap: wrap }
.verdict:has(.remark) > p { flex: 1; margin: 0 }
.verdict > p.remark { flex: 0 1 100%; min-width: 0; max-width: none }
.reason { padding-inline-start: .75rem; border-inline-start: 3px solid var(--input) }

/* On a phone the table's rows are cards, where a long post would fill the screen. */
@media (width < 52rem) {
  .row-link { display: -webkit-box; -webkit-box-orient: vertical; -webkit-line-clamp: 3; overflow: hidden }
}

/* ## Rules and their notes */

.rule { --gap: .5rem }
.rule .notes { margin-top: .75rem }
.notes { display: grid; gap: 1rem }
.notes > button { justify-self: start }
.note { padding-inline-start: .75rem; border-inline-start: 3px solid var(--ring) }

/* ## The frame, and signing in */

.count {
  min-width: 1.25rem; padding-inline: .35rem; border-radius: 1rem; text-align: center;
  font: 600 .75rem/1.25rem var(--font-sans); background: var(--primary); color: var(--primary-foreground);
}
/* Up to 48rem, Stet's look moves the links to the foot of the window. */
@media (width <= 48rem) {
  nav a:has(.count) { position: relative }
  .count { position: absolute; top: .15rem; inset-inline-start: calc(50% + .4rem) }
}
.own-name { max-width: 10rem; overflow: hidden; text-overflow: ellipsis }

/* A lead has seven links, which need this to fit a small window or a small phone. */
@media (48rem < width < 76rem) {
  .shell > header:has(nav a:nth-child(7)) :is(nav svg, .own-name) { display: none }
}
@media (48rem < width < 52rem) {
  .shell > header nav:has(a:nth-child(7)) a { padding-inline: .3rem }
}
@media (width < 23rem) {
  .shell > header nav:has(a:nth-child(7)) a { padding-inline: 0; font-size: .65rem }
}

.porch { max-width: 28rem; padding-top: 10vh }
.porch > hgroup { text-align: center }
.porch > hgroup a {
  display: inline-flex; align-items: center; gap: .5rem; justify-content: center;
  font: 700 2rem var(--font-heading); color: var(--primary-text); text-decoration: none;
}
.porch > hgroup svg { width: 1em; height: 1em }

.sign-in { width: 100%; max-width: 24rem; margin-inline: auto }
.signed-out { visibility: hidden }
.sign-in-again { width: 26rem; border: 0; background: none; box-shadow: none }
.sign-in-again[open] { display: grid; gap: 1rem }
.sign-in-again > .row { order: -1 }
.sign-in-again::backdrop { background: var(--background) }
fieldset[name=code] { display: contents }
