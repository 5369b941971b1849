.tags { position: relative; display: inline-flex; flex-wrap: wrap; gap: 0.2em; max-width: 100%; }

.tag {
  padding: 0.05em 0.35em;
  color: var(--background);
  background: var(--pump);
  border-radius: 0.3em;
  font-size: 0.88em;
  font-weight: 650;
  white-space: normal;
  overflow-wrap: anywhere;
}
