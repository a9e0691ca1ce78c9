.scoreboard {
  container-type: inline-size;
  display: grid;
  grid-template-columns: 1fr 1fr;
  gap: 0.25rem 0.5rem;
}

.score {
  display: grid;
  grid-row: 1;
  grid-template-columns: auto 1fr;
  column-gap: 0.6rem;
  align-items: center;
  font-weight: 700;
  line-height: 1.15;
  white-space: nowrap;
}

.score b {
  grid-area: 1 / 1 / 3;
  color: var(--cook);
  font: 700 2.3rem / 1 var(--font-heading);
  animation: bounce 0.3s ease-out;
}

.score small { color: var(--dim); font-weight: 400 }
.score.blue { grid-template-columns: 1fr auto; text-align: right }
.score.blue b { grid-column: 2 }

.crowd-bar {
  position: relative;
  grid-area: 2 / 1 / 3 / 3;
  height: 0.7rem;
  overflow: hidden;
  border-radius: 1rem;
  background: #ffffff1c;
}

/* Whoever passes this mark has fed more than half of the crowd. */
.crowd-bar::after {
  content: "";
  position: absolute;
  inset: 0 calc(50% - 1px);
  background: var(--cream);
}

.share { position: absolute; inset: 0; display: flex }
.share.blue { flex-direction: row-reverse }
.share i { transition: width 0.25s }
.sold { background: var(--cook) }
.following { background: repeating-linear-gradient(120deg, var(--cook) 0 2px, transparent 2px 6px) }

.day { grid-area: 3 / 1 / 4 / 3; margin: 0; font-size: 0.85rem; line-height: 1; text-align: center }

/* There has to be room for two digits in every figure. */
@container (max-width: 21rem) {
  .score { column-gap: 0.4rem }
  .score b { font-size: 1.8rem }
  .score small { font-size: 0.75rem }
}

@keyframes bounce {
  from { transform: scale(1.35) }
}
