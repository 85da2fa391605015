:global(#story) button.way, small.way { font-size: 0.9rem; line-height: 1.1; text-align: center }
:global(#story) button.way { min-height: 2rem; padding: 0 0.6rem; border-color: currentColor; scroll-margin: 1rem }

small.way { color: var(--faint); font-style: italic }
