.tools { display: flex }
.tools button { color: var(--faint) }

p { color: inherit }
h2 { outline: none }

/* The look enlarges buttons for a touch screen, and these would squeeze the title and the story. */
@media (max-width: 26rem), (max-width: 52rem) and (max-height: 42rem), (max-height: 34rem) {
  .tools :global(button) { width: 2rem; min-width: 0; height: 2.1rem; min-height: 0 }
}

@media (max-width: 40rem) and (max-height: 34rem) and (orientation: landscape) {
  .tools :global(button) { width: 1.6rem }
}
