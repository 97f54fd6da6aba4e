<svg xmlns="http://www.w3.org/2000/svg" viewBox="0 0 32 32">
  <path d="M6 2h20v28l-5-3-5 3-5-3-5 3z" fill="#1f6b4a"/>
  <path d="M11 9h10M11 14h10M11 19h6" stroke="#fff" stroke-width="2" stroke-linecap="round"/>
</svg>
