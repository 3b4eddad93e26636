.topic { display: grid; grid-template-columns: minmax(0, 1fr); gap: 0.5rem; margin: 0; padding: 0 }
.regulars { display: grid; grid-template-columns: repeat(4, minmax(0, 1fr)); gap: 0.4rem; margin: 0; padding: 0 }
.regulars li { display: grid; grid-template: auto 1fr auto / minmax(0, 1fr); justify-items: center; margin: 0; font-size: 0.78rem; line-height: 1.25; text-align: center }
.regulars :global(canvas) { max-width: 100%; height: auto }
