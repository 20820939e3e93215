.deadline-line {
  position: absolute;
  inset-block: 0;
  border-left: 2px solid var(--late);
  transition: left 0.3s;
}
