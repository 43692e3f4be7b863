.notice {
  position: relative;
  display: flex;
  flex-wrap: wrap;
  gap: 0.25rem 1rem;
  align-items: center;
  justify-content: center;
  min-height: 3.5rem;
  padding: 0.3rem 1rem;
  border-radius: 0.5rem;
  background: rgb(0 0 0 / 0.2);
  line-height: 1.35;
  text-align: center;
}

p { margin: 0; }
.won { background: var(--gold); color: var(--ink); }
.lost { background: #b93220; color: white; }

@media (width < 36rem) {
  .notice { min-height: 4.4rem; padding: 0.3rem 0.6rem; }
}

@media (36rem <= width < 60rem) and (height < 32rem) {
  .notice { flex-wrap: nowrap; min-height: 4rem; padding-inline: 0.6rem; font-size: 0.8rem; }
  button { flex: none; }
}
