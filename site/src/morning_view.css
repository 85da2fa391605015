.closing { font-style: italic; animation: appear 1.5s 1.5s both }

.morning .last-words {
  margin-top: 1rem;
  padding-top: 1rem;
  border-top: 1px solid var(--rule);
  animation: appear 2s 3s both;
}

.pastimes { display: grid; gap: 0.35rem; animation: appear 2s both }

button { min-height: 2.6rem; padding: 0.15rem 0.5rem }

.had :global(svg) { width: 0.95em; height: 0.95em }

.sleep:disabled { visibility: hidden }
:global(#choices) button.sleep:enabled { background: #23243a; color: #f3ecdd; font-style: italic }
