ul { margin: 0 0 1rem; padding: 0; list-style: none; outline: none }

.person {
  display: flex;
  flex-wrap: wrap;
  align-items: center;
  gap: 0.5rem 1.5rem;
  margin: 0;
  padding-block: 0.8rem;
  border-bottom: 1px solid var(--border);
}

.who { display: flex; align-items: center; gap: 0.5rem; width: 14rem }
.who input { min-width: 0 }
.parts { --bar-height: 0.55rem; display: grid; flex: 1 1 16rem; gap: 0.4rem }
.parts p { margin: 0 0 0.15rem }
.now { --hue: var(--muted-foreground) }
