.ends { display: grid; grid-template-columns: 1fr 1fr; align-items: start; gap: 1rem }
.ends input { width: 100%; height: auto; font: 700 1.5rem var(--font-heading); text-align: center }
