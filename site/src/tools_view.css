.tools { display: flex }
.tools button { color: var(--faint) }
