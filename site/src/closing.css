.closing { width: min(26rem, 100vw - 1.5rem); text-align: center }
h2 { margin: 0; font-size: 1.6rem }
p, figure { margin: 0.6rem 0 0 }

.prize { font-size: 2rem; line-height: 1.2 }
.tally b { margin-inline: 0.3rem; color: var(--cook); font: 700 3rem / 1 var(--font-heading) }
.remark { color: var(--teal); font-style: italic }
.footnote, figcaption { color: var(--dim); font-size: 0.85rem }

.takings {
  display: flex;
  justify-content: space-between;
  margin: 1rem 0 0.3rem;
  padding: 0;
  border-bottom: 1px solid #ffffff30;
  list-style: none;
}

.takings li { display: flex; gap: 2px; align-items: end; margin: 0 }
.bar { width: min(0.95rem, 3.3vw); color: var(--cook); font-size: 0.75rem }
.bar i { display: block; border-radius: 3px 3px 0 0; background: var(--cook) }

.choices { display: flex; flex-wrap: wrap; gap: 0.5rem; justify-content: center; margin-top: 1rem }
