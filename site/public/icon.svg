<svg xmlns="http://www.w3.org/2000/svg" viewBox="0 0 32 32">
  <path d="M22 8l9 4l-9 3z" fill="#434c66"/>
  <path d="M2 32c3 -7 4 -13 4 -20a9 9 0 0 1 18 0c0 7 3 12 3 20z" fill="#7d8aa6"/>
  <path d="M5.6 19h19.2l1.7 7q-13 4 -22 -1z" fill="#43968a"/>
  <circle cx="17" cy="10" r="2.5" fill="#252c42" stroke="#ffb347" stroke-width="1.5"/>
</svg>
