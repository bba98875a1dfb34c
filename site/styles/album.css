.album {
  display: grid;
  grid-template-columns: minmax(0, 1fr) minmax(0, 24rem);
  gap: 2.5rem;
  padding: 2rem;
  border-radius: 14px;
  background: var(--sheet);

  h2 { margin: 0 0 0.6rem; font: 700 2rem/1.1 var(--font-heading); outline: none; scroll-margin-top: 3rem }
  h3 { margin: 1.3rem 0 0.5rem; font: italic 700 1.3rem/1.2 var(--font-heading) }
  .notes { font-size: 1rem }
}

.cover {
  container-type: inline-size;
  display: grid;
  grid-template-rows: auto 1fr auto auto;
  max-width: 26rem;
  aspect-ratio: 1;
  margin-top: 0.8rem;
  padding: 1.6rem;
  background: repeating-conic-gradient(from 5deg at 50% 46%, #7c1c26 0 10deg, #8a2430 0 20deg);
  color: #fff6e4;
  text-align: center;
  box-shadow: 0 8px 24px #2a140855;

  p { margin: 0 }
  .cover-group { font: 700 5cqw/1.2 var(--font-sans); letter-spacing: 0.2em; text-transform: uppercase }
  .cover-title { font: italic 700 10.5cqw/1 var(--font-heading); color: #f5cf7a }
  .cover-credit { margin-top: 0.7rem; font-size: 3.2cqw }
  .portrait { width: 22cqw; height: 22cqw; margin: -2cqw; border: 2px solid #fff6e4 }
  .portrait:nth-child(2n) { translate: 0 -12cqw }
  .portrait:nth-child(3) { z-index: 1; scale: 1.3 }
  .missing { border-style: dashed; opacity: 0.55 }
}

.cover-faces { display: flex; align-items: center; justify-content: center; padding-top: 8cqw }

.history {
  margin: 0;
  padding: 0;
  list-style: none;

  li { margin: 0; border-top: 1px solid var(--rule) }
  button { display: flex; gap: 0.8rem; justify-content: start; align-items: baseline; width: 100%; padding: 0.35rem 0; text-align: start; font-size: 0.9rem }
  button:hover { color: var(--primary-text) }
  small { font-size: inherit; color: var(--faint-ink) }
}

@media (max-width: 860px) {
  .album { grid-template-columns: minmax(0, 1fr); gap: 1.5rem; padding: 1rem }
}
