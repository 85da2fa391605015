/* Close stays in reach, however far down the album has been read. */
.top {
  position: sticky;
  top: -1.5rem;
  z-index: 1;
  display: flex;
  align-items: center;
  justify-content: space-between;
  margin-top: -0.5rem;
  padding-block: 0.5rem;
  background: inherit;
}

h2 { margin: 0 }
h3 { margin: 0 0 0.3rem; font-size: 1.1rem; font-weight: 400 }

h3, .unhad { display: flex; align-items: baseline; justify-content: space-between; gap: 0.6rem }
h3 small, .unhad small { flex: none }

small { display: block; color: inherit; font-size: 0.82rem; font-style: italic }

ul { margin: 0; padding: 0; list-style: none }
li { margin: 0; padding: 0.25rem 0; border-top: 1px solid var(--rule) }
li > small, .unhad { color: var(--faint) }

details, summary { margin: 0; padding: 0; border: 0; font-weight: 400 }
summary { scroll-margin-top: 4rem }
summary :global(svg) { display: inline; width: 0.9em; height: 0.9em; margin-left: 0.4em; vertical-align: -0.1em }

p { margin: 0.3rem 0; color: inherit }
