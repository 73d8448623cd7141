<svg xmlns="http://www.w3.org/2000/svg" viewBox="-12 -12 24 24">
  <g transform="rotate(14)" stroke="#7a3504" stroke-width="2" stroke-linecap="round">
    <rect x="-9" y="-9" width="18" height="18" rx="2.5" fill="#ff8a2b"/>
    <path d="M-5-5 5 5M5-5-5 5"/>
  </g>
</svg>
