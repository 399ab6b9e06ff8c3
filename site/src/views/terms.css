.term {
  display: inline-flex;
  align-items: baseline;
  gap: 0.4rem;
  min-width: 0;
  overflow-wrap: anywhere;
}

.blend { display: flex; flex-wrap: wrap; gap: 0.15rem 0.4rem; min-width: 0; line-height: 1.25 }
.part { display: flex; align-items: baseline; gap: 0.25rem; width: 100% }
.part.brief { width: auto; gap: 0.15rem }
.weight { color: var(--mixed); font-size: 0.8rem; font-weight: 600; white-space: nowrap }
.mixed .letters { color: var(--mixed); background: var(--mixed-soft) }
