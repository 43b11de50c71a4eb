<svg xmlns="http://www.w3.org/2000/svg" viewBox="0 0 32 32">
  <rect width="32" height="32" rx="7" fill="#1c1917"/>
  <path d="M10 22 22 10" stroke="#f6c46c" stroke-width="5"/>
  <path d="M8 20h0M12 24h0M20 8h0M24 12h0" stroke="#f6c46c" stroke-width="7" stroke-linecap="round"/>
</svg>
