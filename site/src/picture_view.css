.picture { position: relative; flex: 1; min-height: 8rem }

canvas { position: absolute; inset: 0; width: 100%; height: 100%; animation: appear 2s both }

/* A high-contrast theme can't recolor the plans, so they bring their own dark. Black takes a little
   from the faintest lines, and the filter gives it back. */
@media (forced-colors: active) {
  :global(main.dark) canvas { forced-color-adjust: none; background: #000; filter: brightness(1.25) }
}
