.tools { display: flex }
.tools button { color: var(--faint) }

p { color: inherit }
h2 { outline: none }
