input {
  width: 100%;
  min-width: 0;
  height: 24px;
  min-height: 0;
  padding: 0 4px;
  border-radius: 4px;
  font-size: 13px;
  text-align: right;
}

/* It's as wide as its amount needs. A browser that can't do that gives it room for the largest. */
.dollars { field-sizing: content; width: auto; max-width: 14ch }
