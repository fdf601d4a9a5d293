.card { --gap: 0.6rem }

.code {
  color: var(--primary-text);
  font: 700 1.5rem/1.2 ui-monospace, monospace;
  letter-spacing: 0.06em;
  user-select: all;
}
