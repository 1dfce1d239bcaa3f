<svg xmlns="http://www.w3.org/2000/svg" viewBox="0 0 30 30">
  <path d="M1 1h19v19h-19z" fill="#c22f38"/>
  <path d="M10 10h19v19h-19z" fill="#3557b7"/>
  <path d="M10 10h10v10h-10z" fill="#eeb02a"/>
</svg>
