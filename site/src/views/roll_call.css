.roll-call {
  display: flex;
  flex-wrap: wrap;
  justify-content: space-between;
  gap: 0.2rem 1rem;
  padding: 0.5rem 0.9rem;
  font-size: 0.85rem;
  font-variant-numeric: tabular-nums;
}

ul { display: flex; flex-wrap: wrap; gap: 0 0.65rem; margin: 0; padding: 0; list-style: none; }
li { display: flex; align-items: center; gap: 0.25rem; margin: 0; }
p { color: var(--muted-foreground); }

li::before { content: ""; width: 0.7em; height: 0.7em; border-radius: 50%; background: var(--duckling); }
li[data-place="on_road"]::before { background: var(--alarm); }
li[data-place="across"]::before { background: var(--safe); }
