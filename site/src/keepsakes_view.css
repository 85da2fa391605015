#keepsakes { outline: none }

.offer { display: grid; grid-template-columns: repeat(auto-fill, minmax(11rem, 1fr)); gap: 0.35rem; margin-top: 0.5rem }

.offer button {
  flex-direction: column;
  align-items: start;
  justify-content: start;
  gap: 0;
  padding: 0.3rem 0.6rem;
  scroll-margin: 1rem;
  text-align: start;
}

span, small { line-height: 1.2 }
span { font-size: 1rem }
span :global(svg) { display: inline; width: 0.9em; height: 0.9em; margin-left: 0.4em; vertical-align: -0.1em }
small { color: inherit; font-size: 0.82rem; font-style: italic }

#keepsakes .offer button[aria-pressed="true"] {
  border-color: var(--ink);
  background: color-mix(in srgb, var(--ink) 14%, transparent);
}

:global(#choices) button.to-offer { flex: none; min-height: 1.5rem; padding: 0 0.5rem; font-size: 0.85rem; line-height: 1.1 }
