.estates { display: grid; gap: 1rem; margin: 0; padding: 0; list-style: none }
.estates a {
  display: flex;
  flex-wrap: wrap;
  align-items: center;
  justify-content: space-between;
  gap: .75rem;
  color: inherit;
  text-decoration: none;
  overflow-wrap: anywhere;
}
.estates a:hover { border-color: var(--primary) }
