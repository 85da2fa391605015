.homes {
  display: grid;
  grid-template-columns: repeat(6, 1fr);
  gap: 0.6rem;
  margin: 0;
  padding: 0 2rem 1.5rem;
  list-style: none;
}

li { border-top: 1px solid; transition: opacity 2s 0.9s, filter 2s 0.9s }
li.erased { border-top-style: dashed; opacity: 0.4; filter: grayscale(1) }
li.erased .title { text-decoration: line-through }

.age { display: block; font-size: 1.6rem; line-height: 1.3 }
.title { display: block; font-size: 0.9rem; line-height: 1.2 }
