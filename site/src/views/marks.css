.deadline-line {
  position: absolute;
  inset-block: 0;
  border-left: 2px solid var(--late);
  transition: left 0.3s;

  /* An entry can take the line away, and mustn't take a press on its review along with it. */
  pointer-events: none;
}

@media (forced-colors: active) {
  .deadline-line { border-color: Highlight }
}
