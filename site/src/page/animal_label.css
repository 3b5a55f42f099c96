b {
  display: flex;
  align-items: center;
  gap: 5px;
  color: var(--foreground);
  font-weight: 500;
}
