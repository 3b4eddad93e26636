ol { display: grid; grid-template-columns: repeat(7, 1fr); gap: 3px; margin: 0; padding: 0 }

li {
  display: flex;
  align-items: center;
  justify-content: center;
  gap: 0.2rem;
  margin: 0;
  padding: 0.25rem 0;
  border-radius: 5px;
  background: #e7dbbf;
  font-size: 0.72rem;
  font-weight: 700;
}

li[aria-current="true"] { background: var(--ink); color: var(--paper) }
