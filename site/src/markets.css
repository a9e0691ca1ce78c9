.markets { width: min(62rem, 100vw - 1.5rem); max-width: none }
header { display: flex; align-items: center; justify-content: space-between }
h2, p { margin: 0 }
.caution { color: var(--orange) }
fieldset { display: flex; flex-flow: row wrap; gap: 0 1.5rem; margin: 0.25rem 0 0; padding: 0; border: 0 }
fieldset label { margin: 0; padding-block: 0.4rem }

ul {
  display: grid;
  grid-template-columns: repeat(4, 1fr);
  gap: 0.75rem;
  margin: 0.75rem 0 0;
  padding: 0;
  list-style: none;
}

li { display: grid; margin: 0 }

li button {
  display: grid;
  grid-template: auto auto 1fr auto / minmax(0, 1fr);
  gap: 0.4rem;
  align-items: start;
  padding: 0.6rem;
  border: 1px solid #ffffff1c;
  border-radius: var(--radius);
  background: #ffffff0a;
  text-align: left;
  white-space: normal;
}

li button:hover { border-color: var(--orange) }
canvas { width: 100%; height: auto; border-radius: 6px }
small { color: var(--dim) }

/* This keeps its room, so that choosing the players moves nothing. */
.unseen { visibility: hidden }
.best { display: flex; flex-wrap: wrap; gap: 0 0.5rem; align-items: center }

@media (max-width: 44rem) {
  ul { grid-template-columns: 1fr 1fr; gap: 0.5rem }
}
