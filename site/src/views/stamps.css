nav { display: flex; flex-wrap: wrap; gap: 6px; }

/* The dots of the background perforate the edge, and the span covers the rest of them. */
.stamp {
  position: relative;
  display: grid;
  width: 35px;
  height: 42px;
  padding: 3px;
  border-radius: 0;
  background: radial-gradient(circle, transparent 1.8px, var(--paper-front) 2.3px) -3.5px -3.5px / 7px 7px;
  color: var(--ink);
  font: bold 1rem var(--font-heading);
  opacity: 0.88;
  transition: transform 0.15s, opacity 0.15s;
}

span {
  position: absolute;
  inset: 3px;
  display: grid;
  place-content: center;
  border: 2px solid var(--paper-front);
  background: #e2d7b8;
  line-height: 1;
  text-align: center;
}

span::after { font-size: 0.65rem; }
.solved span { background: var(--green); color: white; }
.solved span::after { content: "✓"; }
.perfect span { background: var(--gold); }
.perfect span::after { content: "★"; }
.stamp:hover, .solved, .perfect { opacity: 1; }
.own { margin-left: 0.5rem; opacity: 1; filter: drop-shadow(0 1px 1.5px rgb(0 0 0 / 0.55)); rotate: 5deg; }
.own span::after { font-size: 1.1rem; }
.stamp[aria-current="true"] { opacity: 1; transform: rotate(-6deg) scale(1.15); }
.unsolved[aria-current="true"] span { background: var(--red); color: white; }

@media (width < 60rem) {
  nav {
    order: 1;
    display: grid;
    grid-template-columns: repeat(auto-fit, 28px);
    justify-content: space-between;
    gap: 2px;
    width: 100%;
  }

  nav .stamp { width: 28px; }
  span { border-width: 1px; font-size: 0.9rem; }
}

@media (44rem <= width < 60rem) and (height < 32rem) {
  nav { order: 0; width: 23rem; }
}
