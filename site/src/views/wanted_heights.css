.wanted-heights {
  margin: 0;
  padding: 0;
  color: var(--silt);
  font-weight: 600;
  list-style: none;
  overflow-wrap: anywhere;
}
