.page { max-width: 1320px; margin: 0 auto; padding: 0 1.5rem 3rem }
.page > main { display: grid; gap: 1.5rem; grid-template-columns: minmax(0, 1fr) }

.masthead {
  display: flex;
  flex-wrap: wrap;
  gap: 0.4rem 2rem;
  align-items: center;
  justify-content: space-between;
  padding: 0.8rem 0;

  h1 { margin: 0; font: 700 1.9rem/1 var(--font-heading); letter-spacing: -0.02em }
  em { color: var(--primary-text) }
}

.timeline {
  display: flex;
  flex: 0 1 36rem;

  button {
    display: grid;
    flex: 1;
    gap: 0.2rem;
    justify-items: center;
    min-width: 0;
    padding: 0.25rem 0;
    font-size: 0.72rem;
    color: var(--faint-ink);
  }
  button:disabled { opacity: 0.6 }
  [aria-current] { color: var(--ink); font-weight: 700 }
  [aria-current] .record { outline: 2px solid var(--primary-text); outline-offset: 2px }
}

.record { width: 1.7rem; aspect-ratio: 1; border: 1.5px dashed var(--faint-ink); border-radius: 50% }

/* A record's label has the color of whoever was given the top line. */
.made .record {
  border: 0;
  background: radial-gradient(circle, #111 7%, var(--singer) 9% 30%, #111 32% 44%, #3a3438 47%, #111 50% 58%, #3a3438 61%, #111 64%);
}

.act { display: grid; grid-template-columns: minmax(0, 1fr) 24rem; gap: 2rem; align-items: start }

/* The stage is only as wide as leaves the notes and Compare in the window. It's 2.25 times as wide as it's high. */
@media (min-width: 961px) {
  .act:has(.performance) {
    --rest: 26rem;
    grid-template-columns: minmax(0, max(34rem, (100dvh - var(--rest)) * 2.25)) minmax(24rem, 1fr);
  }
  .page:has(.borrowed) .act { --rest: 29rem }
  .page:has(.damage) .act { --rest: 33rem }
}

.panel {
  h2 { margin: 0.1rem 0 0.7rem; font: 700 2rem/1.08 var(--font-heading); outline: none }
  h3 { margin: 1.2rem 0 0.6rem; font: italic 700 1.3rem/1.2 var(--font-heading) }
}

.kicker {
  margin: 0;
  font-size: 0.75rem;
  font-weight: 700;
  letter-spacing: 0.12em;
  text-transform: uppercase;
  color: var(--primary-text);
}

.narration { margin: 0 0 0.8rem; font: 1.12rem/1.45 var(--font-heading) }
.walkout { margin: 0 0 0.8rem; font-weight: 700; color: var(--primary-text) }
.actions { display: flex; flex-wrap: wrap; gap: 0.5rem; margin-top: 1rem }

.notes {
  display: grid;
  gap: 0.45rem;
  margin: 0;
  padding: 0;
  list-style: none;
  font-size: 0.9rem;
  line-height: 1.35;

  li { margin: 0; padding-left: 0.7rem; border-left: 4px solid var(--singer, var(--rule)) }
}

@media (max-width: 960px) {
  .act { grid-template-columns: minmax(0, 1fr); gap: 1.2rem }
  .timeline { flex-grow: 1 }
}

@media (max-width: 560px) {
  .page { padding-inline: 0.7rem }
  .masthead h1 { font-size: 1.5rem }
  .timeline button { font-size: 0.6rem }
  .record { width: 1.35rem }
  .panel h2 { font-size: 1.6rem }
}

.page > footer { justify-content: center; margin-top: 1.5rem }

.borrowed {
  display: flex;
  flex-wrap: wrap;
  gap: 0 0.6rem;
  margin: 0 0 0.8rem;
  padding: 0.4rem 0.8rem;
  border-radius: 8px;
  background: var(--sheet);
  font-size: 0.85rem;
}

.damage { margin: 0 0 0.8rem; border-left: 4px solid var(--primary-text) }

.reactions {
  display: flex;
  flex-wrap: wrap;
  gap: 0.35rem;
  margin: 0 0 0.6rem;
  padding: 0;
  list-style: none;

  li {
    display: flex;
    gap: 0.3rem;
    align-items: center;
    margin: 0;
    padding: 2px 0.6rem 2px 2px;
    border-radius: 2rem;
    background: var(--sheet);
    font-size: 0.82rem;
    font-weight: 600;
    color: light-dark(#1d6b4a, #8fdcb6);
  }
  .lost { color: var(--primary-text) }
  .portrait { width: 1.7rem; height: 1.7rem }
}
