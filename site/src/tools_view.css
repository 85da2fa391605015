.tools { display: flex }
.tools button { color: var(--faint) }

p { color: inherit }
h2 { outline: none }

/* Four buttons have to fit beside the title, in the room that three had. */
@media (max-width: 24rem), (max-width: 48rem) and (max-height: 34rem) {
  .tools :global(button) { width: 1.6rem; min-width: 0 }
}
