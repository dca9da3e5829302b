.toolbar { display: flex; flex-wrap: wrap; align-items: center; gap: 0.25rem 1rem }

hgroup { flex: 1 1 18rem; min-width: 0 }

h1 {
  margin: 0;
  font-size: 0.8rem;
  font-weight: 650;
  letter-spacing: 0.06em;
  text-transform: uppercase;
  color: var(--primary-text);
}

/* The name reads as a heading until it's pointed at. */
input {
  width: 100%;
  max-width: 36rem;
  margin-inline-start: -0.35rem;
  padding: 0 0.35rem;
  font-size: 1.4rem;
  font-weight: 650;
  letter-spacing: -0.01em;
  text-overflow: ellipsis;

  &:not(:hover, :focus) { border-color: transparent; background: none; box-shadow: none }
}

.commands { display: flex; flex-wrap: wrap; gap: 0.125rem }

@media print {
  .commands { display: none }
}
