:global(#story) button.way, small.way { font-size: 0.9rem; line-height: 1.1; text-align: center }
:global(#story) button.way { min-height: 2rem; padding: 0 0.6rem; border-color: currentColor; scroll-margin: 1rem }

small.way { color: var(--faint); font-style: italic }

/* On a phone it takes two lines, as the heading does. */
@media (max-width: 52rem), (max-height: 34rem) {
  :global(#story) button.way, small.way { width: 4.8rem; padding: 0; font-size: 0.8rem }
}
