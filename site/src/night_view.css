.farewell { color: var(--faint); font-size: 0.97rem; animation: appear 1.2s 0.9s both }
.farewell strong { font-style: italic; font-weight: 400 }

.senses, .names { display: grid; gap: 0.35rem }
.senses { grid-template-columns: 1fr 1fr }
.names { grid-template-columns: repeat(6, 1fr) }

button { min-height: 2.9rem; padding: 0.15rem 0.25rem }
