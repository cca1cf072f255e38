@import "stet/look";

/* Amethyst, on the warm grays of a museum label. */
@palette { color: #6b3fa0; gray: warm }

:root { --font-heading: "Iowan Old Style", "Palatino Linotype", Palatino, Charter, Georgia, serif }

h1, h2, h3, p, li { overflow-wrap: anywhere }
.brand { font-family: var(--font-heading); white-space: nowrap }
.prose { white-space: pre-line }

.cards { display: grid; gap: 1rem; grid-template-columns: repeat(auto-fill, minmax(min(20rem, 100%), 1fr)) }
article.card, .panel { display: flex; flex-direction: column; gap: .75rem; min-width: 0 }
article.card > *, .panel > * { margin-block: 0 }
article.card > dialog, .panel > dialog { margin-block: auto }
article.card > .actions { margin-top: auto }

/* The link in its heading covers the whole card. */
.specimen-card { position: relative }
.specimen-card:hover { border-color: var(--ring) }
.specimen-card h2 a { color: inherit; text-decoration: none }
.specimen-card h2 a::after { content: ""; position: absolute; inset: 0 }
.specimen-card .badge { position: absolute; top: 1.75rem; inset-inline-start: 1.75rem; pointer-events: none }
.thumbnail { display: grid; place-items: center; height: 9rem; overflow: hidden; border-radius: var(--radius); background: var(--muted); color: var(--primary-text) }
.zoomable-frame img { width: 100%; height: 15rem; object-fit: contain }
.thumbnail > svg { width: 2.5rem; height: 2.5rem; stroke-width: 1 }
.thumbnail > img { width: 100%; height: 9rem; object-fit: cover }

.stats { margin-bottom: 1.75rem }
.bench td small { display: block; color: var(--muted-foreground) }

.facts { display: grid; grid-template-columns: fit-content(45%) 1fr; align-items: baseline; gap: .375rem 1rem }
.facts > * { margin: 0; overflow-wrap: anywhere }
.facts > dt { color: var(--muted-foreground) }

dialog.editor { width: 38rem }
.editor form > footer { position: sticky; bottom: -1.5rem; padding-bottom: 1rem; background: var(--popover) }
.editor form > footer:last-child { margin-bottom: -1.5rem }
.editor .columns { --column-width: 9rem; --gap: .75rem }
dialog.merge { width: 48rem }
.merge form > p { max-width: none; margin-block: 0 }
.merge .picker { display: grid; gap: .375rem }
.merge .mineral { flex-wrap: wrap; row-gap: .125rem; overflow-wrap: anywhere }
.choices { display: flex; flex-flow: row wrap; gap: .375rem 1.125rem }
.outcome-field { display: grid; flex: 1; grid-template-columns: 1fr auto; gap: .25rem }
.outcome-field input { width: 100% }

.tags { display: flex; flex-wrap: wrap; gap: .375rem; margin: 0; padding: 0; list-style: none }
.tags > li { margin: 0; padding: .0625rem .5rem; border: 1px solid var(--border); border-radius: 1rem; font-size: .8125rem }

.crystal { flex: none; width: 1.75rem; height: 1.75rem }
.mineral { display: flex; align-items: center; gap: .625rem }
.mineral small { display: block; color: var(--muted-foreground) }
.minerals td.wrap { min-width: 6.5rem }

/* The damage that a test does. */
.mark { display: flex; gap: .5rem; color: var(--warning) }
.mark > svg { flex: none; margin-top: .2em }

/* A specimen's screen */
.workspace { display: grid; gap: 1.5rem; align-items: start }
.workspace > div { display: grid; gap: 1.5rem; min-width: 0 }
.workspace section { margin: 0 }
.workspace section:not(.card) { padding: 0; border: 0 }
@media (min-width: 60rem) { .workspace { grid-template-columns: 1fr 22rem } }

/* In a single column, what has happened and what's next come before the long lists. */
@media not (min-width: 60rem) {
  .workspace { grid-template-columns: minmax(0, 1fr) }
  .workspace > div { display: contents }
  .workspace .banner, #results { order: -2 }
  #plan { order: -1 }
}

.candidates > h2 { font: 600 1.5rem/1.2 var(--font-heading) }
.tray { display: grid; gap: .5rem; grid-template-columns: repeat(auto-fill, minmax(9rem, 1fr)); margin: 0; padding: 0 }
.tray > li { margin: 0; padding: .5rem .625rem; border-radius: var(--radius); background: var(--muted); line-height: 1.3 }
.tray.ruled-out { grid-template-columns: repeat(auto-fill, minmax(min(18rem, 100%), 1fr)) }
.ruled-out .crystal { opacity: .4 }
.blanks { font-style: italic }

.bar { display: block; width: 100%; height: .5rem; border-radius: .25rem; background: var(--accent); fill: var(--chart-1) }
.funnel { display: grid; gap: .75rem; padding: 0 }
.funnel > li, .worst-case { display: flex; flex-wrap: wrap; align-items: baseline; gap: .25rem .5rem; margin: 0 }
.funnel .left, .worst-case small { margin-inline-start: auto; color: var(--muted-foreground) }
.worst-case p { margin: 0 }
.worst-case strong, .figure strong { color: var(--primary-text); font-size: 1.125rem }
.plan > ol { display: grid; gap: .5rem }
.plan li { margin: 0 }
.turn { flex: 1; color: var(--muted-foreground) }
.turn.next { color: var(--primary-text); font-weight: 600 }
.choice { flex: 1; overflow-wrap: anywhere }
.agreement[aria-busy=true] { opacity: .5 }
.agreement > ol { display: grid; gap: .75rem }
.agreement .panel { gap: .25rem }
.figures { display: grid; gap: .75rem 1.5rem; grid-template-columns: repeat(auto-fit, minmax(min(12rem, 100%), 1fr)) }
.figure p { margin: 0 0 .25rem }
.banner { display: flex; flex-flow: row wrap; align-items: center; justify-content: space-between; gap: .5rem 1rem }
.banner .floating-panel { color: var(--foreground) }
.banner a { color: inherit }
#plan, #suggestion, #harmless, #damaging, #messages { scroll-margin-top: 4.5rem }
.prospect.asked { border-color: var(--warning-mark) }
.prospect > .actions:empty, .suggestion .actions:empty { display: none }
.prospect details { padding: 0; border: 0; font-size: .8125rem }
.prospect summary { padding-block: .25rem; color: var(--muted-foreground) }

/* This looks like the label in a display case. */
.report { align-items: center; padding: 2rem; outline: 1px solid var(--ring); outline-offset: -.5rem; text-align: center }
.report > small { color: var(--muted-foreground); letter-spacing: .12em; text-transform: uppercase }
.report > h2 { color: var(--primary-text); font: 600 2.25rem/1.1 var(--font-heading) }
.report > p { max-width: 40rem }

.history { display: grid; gap: .75rem; padding: 0; list-style: none }
.history li, .history p { margin: 0 }
.history blockquote { margin: .25rem 0; padding: .5rem .625rem; border: 0; border-radius: var(--radius); background: var(--muted); color: inherit }

/* Signing in */
.welcome { display: grid; gap: 2rem 4rem; align-content: center; align-items: center; max-width: 62rem; min-height: 100dvh; margin-inline: auto; padding: 1.5rem }
.welcome h1 { font-size: clamp(2rem, 5vw, 3.25rem); line-height: 1.1 }
.welcome h1 + p { color: var(--muted-foreground); font-size: 1.25rem }
.welcome ol { display: grid; gap: .625rem; font-size: 1rem }
.welcome .crystal { width: 2.75rem; height: 2.75rem }
@media (min-width: 50rem) { .welcome { grid-template-columns: 1fr 22rem } }
.sign-in { width: 100%; max-width: 24rem; margin-inline: auto }
.signed-out { visibility: hidden }
.sign-in-again { width: 26rem; border: 0; background: none; box-shadow: none }
.sign-in-again[open] { display: grid; gap: 1rem }
.sign-in-again > .row { order: -1 }
.sign-in-again::backdrop { background: var(--background) }
fieldset[name=code] { display: contents }
