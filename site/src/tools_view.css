.tools { display: flex }
.tools button { color: var(--faint) }

p { color: inherit }
