@import "stet/look";

@palette { color: #55703a; gray: warm }

:root {
  --font-heading: "Iowan Old Style", "Palatino Linotype", Palatino, Georgia, "Liberation Serif", serif;
  --radius: 6px;
  --paper: light-dark(#f3eee2, #1b1c18);
  --raised: light-dark(#fbf8f0, #282a23);
  --rule: light-dark(#dcd4c0, #383a31);
}

html, body { background: var(--paper) }

/* The picture is as large as the window allows, with the toolbar still in view below it. */
main {
  display: grid;
  grid-template: "stage header" auto "stage aside" 1fr / minmax(0, max(36rem, (100dvh - 7.25rem) * 1.5)) 20rem;
  gap: 0 1.75rem;
  justify-content: center;
  padding: 1rem 1.5rem;
}

main > header { grid-area: header; display: grid; gap: 0.25rem; padding-bottom: 0.75rem }
main > header p { margin: 0; font-size: 0.875rem; color: var(--muted-foreground) }
h1 { margin: 0; font-size: 1.7rem; font-weight: 500; letter-spacing: 0 }

.visit {
  display: flex;
  flex-wrap: wrap;
  gap: 0.4rem;
  margin-top: 0.4rem;
  padding: 0.6rem;
  border: 1px solid var(--primary-text);
  border-radius: var(--radius);
  background: var(--raised);
  font-size: 0.82rem;
}

.visit span { flex-basis: 100% }

.stage { grid-area: stage; display: grid; gap: 0.75rem; align-content: start }

/*
 * A swipe on the picture can't scroll, so it leaves room for a thumb either above and below it, or
 * on both sides. That's more than 44px, since a browser gives it the touches that only come near.
 */
.picture {
  --thumb-room: 64px;
  --with-room-above: calc((100svh - 2 * var(--thumb-room)) * 1.5);
  --with-room-beside: min(100vw - 2 * var(--thumb-room), (100svh - 16px) * 1.5);
  position: relative;
  justify-self: center;
  width: min(100%, max(var(--with-room-above), var(--with-room-beside)));
}

#courtyard {
  display: block;
  width: 100%;
  aspect-ratio: 3 / 2;
  border-radius: 8px;
  box-shadow: 0 2px 14px #2b200f40;
  touch-action: none;
  user-select: none;
}

/* Zoomed in, it may fill the screen after all, so two fingers can move the page and zoom out. */
#courtyard.zoomed { touch-action: pinch-zoom }
#courtyard.grasping { cursor: grab }
#courtyard.inviting { cursor: pointer }
.stand { position: absolute; inset: 0.6rem 0.6rem auto auto; background: var(--raised) }

.tally {
  position: absolute;
  inset: 0.6rem auto auto 0.6rem;
  margin: 0;
  padding: 0.15rem 0.65rem;
  border-radius: 1rem;
  background: #161c14d9;
  color: #f3eee2;
  font-size: 0.8rem;
  pointer-events: none;
}

.toolbar { display: flex; flex-wrap: wrap; gap: 0.5rem; align-items: center; justify-content: space-between }
.tools { display: grid; grid-template-columns: repeat(8, minmax(0, 4rem)) 4.6rem }
.history { display: flex }

.tool {
  display: grid;
  justify-items: center;
  gap: 0.1rem;
  padding: 0.35rem 0 0.3rem;
  border: 1px solid transparent;
  border-radius: var(--radius);
  font-size: 0.78rem;
  white-space: nowrap;
}

.tool:hover { background: var(--raised) }
.tool[aria-pressed="true"] { background: var(--raised); border-color: var(--primary-text); font-weight: 600 }
.tool svg { width: 2.7rem; height: 2.45rem }
.tool .stone { fill: light-dark(#75786f, #9b9e94) }
.tool .moss { fill: #6c8a40 }
.tool .slab { fill: #aaa79d; stroke: #77756d; stroke-width: 6 }
.tool .gravel { fill: none; stroke: #a0977f; stroke-width: 8; stroke-linecap: round }
.tool .rake { fill: none; stroke: #a5793c; stroke-width: 9; stroke-linecap: round; stroke-linejoin: round }

aside { grid-area: aside; display: grid; gap: 0.7rem; align-content: start }
aside section { display: grid; gap: 0.4rem; padding-top: 0.6rem; border-top: 1px solid var(--rule) }
aside header { display: flex; align-items: baseline; justify-content: space-between }
aside h2 { margin: 0; font: 500 1.2rem var(--font-heading); letter-spacing: 0 }
aside p, aside header span { margin: 0; font-size: 0.82rem; color: var(--muted-foreground) }
.raked { font-variant-numeric: tabular-nums }

.controls { display: grid; grid-template-columns: 6.75rem minmax(0, 1fr) auto; gap: 0.6rem; align-items: center }
.controls input { width: 100% }

.seat {
  display: grid;
  grid-template-columns: minmax(0, 1fr) 6rem;
  gap: 0.65rem;
  align-items: center;
  overflow: hidden;
  border: 1px solid var(--rule);
  border-radius: var(--radius);
  background: var(--raised);
  text-align: start;
}

.seat:hover, .seat[aria-pressed="true"] { border-color: var(--seat) }
.seat[aria-pressed="true"] { box-shadow: 0 0 0 1px var(--seat) }
.seat svg { display: block; width: 100%; height: auto; background: #d3b88b }
.seat .boards { fill: #87654a }
.seat .floor { fill: #e6e0cf }
.seat .stone { fill: #686b63; stroke: #e6e0cf; stroke-width: 4 }
.seat .hidden { fill: var(--seat); stroke: #fffdf5; stroke-width: 7 }
.seat .caption { display: grid; font-size: 0.78rem; line-height: 1.35; color: var(--muted-foreground) }
.seat strong { font-size: 0.86rem; color: var(--foreground) }

.seat .name::before {
  content: "";
  display: inline-block;
  width: 0.6rem;
  height: 0.6rem;
  margin-right: 0.3rem;
  border-radius: 2px;
  background: var(--seat);
}

.requests header { align-items: center }
.requests [role="tablist"] { gap: 0; margin: 0; border: 0; box-shadow: none; overflow: visible }
.requests [role="tab"] { min-height: 0; height: auto; padding: 0.2rem; border: 0; box-shadow: none }
.requests [role="tab"]::after { display: none }
.requests [role="tabpanel"] { display: grid; gap: 0.3rem; margin: 0; padding: 0 }
.requests strong { color: var(--foreground) }
.requests blockquote { margin: 0; padding: 0; border: 0; font: italic 1rem / 1.3 var(--font-heading); color: var(--foreground) }
.requests ul { margin: 0; padding: 0; list-style: none; font-size: 0.82rem; color: var(--muted-foreground) }
.requests li { display: grid; grid-template-columns: 1.3rem 1fr auto; align-items: center; margin: 0 }
.requests .met { color: var(--primary-text); font-weight: 600 }

.requests .seal { display: grid; place-items: center; width: 1.55rem; height: 1.55rem; border: 1px solid var(--rule); border-radius: 4px }
.requests .seal.granted { border-color: #b8432a; background: #b8432a; color: #fffdf5 }
.requests [aria-selected="true"] .seal { outline: 2px solid var(--primary-text); outline-offset: 1px; font-weight: 600 }

.help { width: 44rem; max-width: calc(100vw - 2rem) }
.help h2 { font: 500 1.5rem var(--font-heading); outline: none }
.help p { color: var(--foreground) }
.help .shortcuts { display: block; columns: 11rem; column-gap: 1.5rem; font-size: 0.85rem }
.help .shortcuts > * { break-inside: avoid }

/* On a wide screen, notices go over the trees, where they hide nothing that's in use. */
@media (min-width: 56rem) {
  .toasts { --toasts-inset: 1.5rem auto auto calc(50% - 22rem) }
}

@media (max-width: 62rem) {
  .tool { font-size: 0.66rem }
}

@media (max-width: 56rem) {
  main {
    grid-template: "header" auto "stage" auto "aside" 1fr / minmax(0, 1fr);
    padding: 0.75rem;
  }

  .tools { flex: 1 1 32rem; grid-template-columns: repeat(9, minmax(0, 1fr)) }
  .tool svg { width: 2.2rem; height: 2rem }
}

/* Nine names don't fit across a phone. */
@media (max-width: 34rem) {
  .tools { grid-template-columns: repeat(5, minmax(0, 1fr)) }
}

/*
 * The look takes a chosen control out of forced colors, to paint it in the theme's highlight. So any
 * color of ours would show on it, or on what's in it, and these have to win over them all.
 */
@media (forced-colors: active) {
  [aria-pressed="true"], [aria-selected="true"] {
    border-color: Highlight !important;
    background: Highlight !important;
    color: HighlightText !important;

    :is(span, strong) { border-color: inherit !important; background: none !important; color: inherit !important }
  }

  .tool[aria-pressed="true"] :is(.stone, .moss, .slab) { fill: currentColor }
  .tool[aria-pressed="true"] :is(.slab, .gravel, .rake) { stroke: currentColor }
  .requests [aria-selected="true"] .seal { outline: none }
}
