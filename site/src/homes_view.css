.homes {
  display: grid;
  grid-template-columns: repeat(6, 1fr);
  gap: 0.6rem;
  margin: 0;
  padding: 0 2rem 1.5rem;
  list-style: none;
}

li { border-top: 1px solid; transition: opacity 2s 0.9s, filter 2s 0.9s }
li.erased { border-top-style: dashed; opacity: 0.5; filter: grayscale(1) }
li.erased .title { text-decoration: line-through }

button {
  display: flex;
  flex-direction: column;
  align-items: start;
  justify-content: start;
  gap: 0;
  width: 100%;
  height: 100%;
  padding: 0.2rem 0.1rem 0.4rem 0.3rem;
  border-radius: 0;
  color: inherit;
  text-align: start;
  white-space: normal;
}

button:disabled { opacity: 1 }
button:hover:enabled { background: color-mix(in srgb, currentColor 9%, transparent) }
button[aria-pressed="true"]:enabled { background: color-mix(in srgb, currentColor 18%, transparent) }

small { color: inherit; font-size: 0.8rem; font-style: italic }

.when { display: flex; align-items: baseline; gap: 0.25rem }
.when :global(svg) { align-self: center; width: 0.85rem; height: 0.85rem }
.age { font-size: 1.5rem; line-height: 1.2 }
.title { font-size: 0.9rem; line-height: 1.2 }
.company { opacity: 0.8; font-size: 0.82rem; font-style: italic; line-height: 1.3 }
