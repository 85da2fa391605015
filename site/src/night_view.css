.farewell { color: var(--faint); font-size: 0.97rem; animation: appear 1.2s 0.9s both }
.farewell strong { font-style: italic; font-weight: 400 }

.senses, .names, .pillow { display: grid; gap: 0.35rem }
.senses { grid-template-columns: 1fr 1fr }
.names { grid-template-columns: repeat(6, 1fr); font-size: 0.93em }
.names small { white-space: nowrap }
.cue { display: flex; align-items: center; justify-content: space-between; gap: 0.3rem }

#recollection { padding-left: 0.9rem; border-left: 1px solid; font-size: 0.97rem; animation-duration: 0.4s }
#recollection h2 { color: inherit }

/* Beside the heading, the way there comes into view with it, and doesn't push the memory down. */
#recollection:has(:global(.way)) { display: grid; grid-template-columns: 1fr auto; align-items: center; column-gap: 0.3rem }
#recollection:has(:global(.way)) h2 { text-wrap: wrap }
#recollection p { grid-column: 1 / -1 }

button { flex-direction: column; gap: 0; min-height: 2.9rem; padding: 0.15rem 0.1rem }
button span, button small { line-height: 1.1 }
button small { color: inherit; font-size: 0.82rem; font-style: italic }
