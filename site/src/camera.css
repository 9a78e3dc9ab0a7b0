.sun span {
  display: flex;
  justify-content: space-between;
}

output { color: var(--gold) }
