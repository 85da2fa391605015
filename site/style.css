@import "stet/look";
@import "./layouts.css";

@palette { color: #c98f4a; gray: warm }

:root {
  --font-sans: "Iowan Old Style", "Palatino Linotype", Palatino, Georgia, "Liberation Serif", serif;
  --font-heading: var(--font-sans);
  --font-size: 17px;
  --radius: 4px;
}

main {
  --paper: #07080f;
  --ink: #dcd9d2;
  --faint: #9594a3;
  --rule: #292b3c;

  display: grid;
  background: var(--paper);
  color: var(--ink);
  transition: background-color 1.2s, color 0.6s;
}

main.light {
  --paper: #f7efdf;
  --ink: #35291f;
  --faint: #73634f;
  --rule: #d3c3a6;
}

/* A home's ink is chosen for the dark, and has to be deepened to show on paper. */
main.light .inked { filter: brightness(0.5) saturate(1.8) }

/* The stage has the title, the picture and the row of homes. */

.stage {
  display: flex;
  flex-direction: column;
  min-height: 0;
}

.stage header { display: flex; align-items: start; padding: 1.5rem 2rem 0.5rem }
.stage hgroup { flex: 1 }
.stage hgroup p, .tally { margin: 0.1rem 0 0; color: var(--faint); font-style: italic }
.tally { margin: 0.35rem 0.8rem 0; white-space: nowrap }

h1 { margin: 0; font-size: 1.7rem; font-weight: 400; letter-spacing: 0.01em }

/* The tale has the story so far, which scrolls, and then the choices, which stay put. */

.tale {
  display: flex;
  flex-direction: column;
  min-height: 0;
  padding: 0 2rem 1.5rem 1rem;
}

#story {
  flex: 1;
  min-height: 0;
  overflow-y: auto;
  margin-left: -0.5rem;
  padding: 2rem 0.5rem 1.5rem;
  outline-offset: -2px; /* The mask would hide a focus ring that was outside the box. */
  font-size: 1.1rem;
  line-height: 1.5;
  scroll-behavior: smooth;
  scrollbar-width: thin;
  scrollbar-color: var(--rule) transparent;
  mask-image: linear-gradient(transparent, #000 1.1rem, #000 calc(100% - 1rem), transparent);
}

#choices { outline: none }

#choices button, #story button {
  height: auto;
  border: 1px solid var(--rule);
  background: none;
  box-shadow: none;
  color: inherit;
  font: inherit;
  white-space: normal;
  transition: border-color 0.2s, background-color 0.2s, opacity 0.8s;
}

#choices button:hover:enabled, #story button:hover {
  border-color: var(--faint);
  background: color-mix(in srgb, var(--ink) 7%, transparent);
}

#choices button:disabled { border-color: transparent; opacity: 0.5 }

.passage { margin: 0; scroll-margin: 1.5rem; animation: appear 1s both }
.passage + .passage { margin-top: 1.6rem }
.passage p { margin: 0.4rem 0 0 }

.passage h2 {
  margin: 0;
  color: var(--faint);
  font-size: 0.75rem;
  font-weight: 400;
  letter-spacing: 0.16em;
  text-transform: uppercase;
}

.aside { margin: 0.7rem 0 0.4rem; color: var(--faint); font-size: 0.95rem; font-style: italic }

@keyframes appear { from { opacity: 0 } }

/* In a high-contrast theme, words are in the theme's colors. The look leaves a pressed button ours. */
@media (forced-colors: active) {
  main.light .inked { filter: none }
  main button[aria-pressed="true"] { background: Highlight !important }
  main button[aria-pressed="true"], main button[aria-pressed="true"] * { color: HighlightText !important }
}

@media (prefers-reduced-motion: reduce) {
  main, main * { animation: none !important; transition: none !important; scroll-behavior: auto !important }
}
