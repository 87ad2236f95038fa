.sides { display: grid; grid-template-columns: repeat(auto-fit, minmax(min(18rem, 100%), 1fr)); gap: .75rem }
.choice {
  display: flex;
  align-items: start;
  gap: .65rem;
  width: auto;
  padding: .85rem 1rem;
  border: 1px solid var(--border);
  border-radius: var(--radius);
  font-weight: 400;
  cursor: pointer;
}
.choice:hover { border-color: var(--primary) }
.choice:has(:checked) { border-color: var(--primary); background: var(--tint); box-shadow: 0 0 0 1px var(--primary) }
.about { display: grid; flex: 1; gap: .3rem }
.was { color: var(--foreground); font-style: italic }
.outcome-title { margin-top: .35rem; font-size: .6875rem; font-weight: 600; letter-spacing: .05em; text-transform: uppercase }
