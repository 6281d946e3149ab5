<svg xmlns="http://www.w3.org/2000/svg" viewBox="0 0 32 32">
  <rect width="32" height="32" rx="7" fill="#1e8bab"/>
  <path d="M11 19 Q18 -2 25 19" fill="none" stroke="#fbdc8e" stroke-width="3" stroke-linecap="round"/>
  <path d="M18 26 Q25 15 31 26 Z" fill="#f7e3ae"/>
  <path d="M2 20 H15 L12 26 H4 Z" fill="#d8402a"/>
</svg>
