.segmented { justify-self: start }
.tile { padding: 0.1rem 0.4rem; border-radius: 4px }
ul { margin: 0; padding-left: 1.1rem; font-size: 0.82rem }
li { margin: 0 }
