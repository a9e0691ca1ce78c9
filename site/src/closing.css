.closing { width: min(26rem, 100vw - 1.5rem); text-align: center }
h2 { margin: 0; font-size: 1.6rem }
p, figure { margin: 0.6rem 0 0 }

.prize { font-size: 2rem; line-height: 1.2 }
.tally :global(b) { margin-inline: 0.3rem; font: 700 3rem / 1 var(--font-heading) }
.tally :global(span) { display: inline-block }
.tally :global(span b) { display: block }
.remark { color: var(--teal); font-style: italic }
.footnote, figcaption { color: var(--dim); font-size: 0.85rem }

.takings {
  display: flex;
  justify-content: space-between;
  margin: 1rem 0 0.3rem;
  padding: 0;
  border-bottom: 1px solid #ffffff30;
  list-style: none;
}

.takings li { display: flex; gap: 2px; align-items: end; margin: 0 }
.bar { width: min(0.95rem, 3.3vw); color: var(--cook); font-size: 0.75rem }
.bar i { display: block; border-radius: 3px 3px 0 0; background: var(--cook) }

.days { margin: 0.6rem 0 0; padding: 0; list-style: none }

.choices { display: flex; flex-wrap: wrap; gap: 0.5rem; justify-content: center; margin-top: 1rem }

/* "Link copied." leaves its room behind, so that no button moves when it goes. */
#notice { font-size: 0.85rem; overflow-wrap: anywhere; scroll-margin-bottom: 0.5rem }
#notice.used { min-height: 1lh }

/* On a phone, the card gives up its spacing so that it needn't scroll. */
@media (max-height: 40rem) {
  .closing { max-height: calc(100dvh - 0.5rem); padding: 0.5rem 0.75rem }
  p, figure { margin-top: 0.25rem; line-height: 1.3 }
  .takings { margin-block: 0 0.15rem }
  .choices { margin-top: 0.5rem }
  .choices button { padding-inline: 0.75rem }
}

/* A very short window opens scrolled down to the buttons, so the outcome is pinned above them. */
@media (max-height: 32rem) {
  .closing { width: min(36rem, 100vw - 1.5rem); padding-block: 0 0.5rem }
  .prize, h2 { font-size: 1.25rem }
  .tally { margin: 0 }
  .tally :global(b) { font-size: 1.75rem }
  .tally :global(span b) { display: inline }

  .outcome {
    position: sticky;
    top: 0;
    display: flex;
    flex-wrap: wrap;
    gap: 0 0.75rem;
    align-items: center;
    justify-content: center;
    padding-block: 0.5rem;
    background: inherit;
  }
}
