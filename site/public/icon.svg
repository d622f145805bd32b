<svg xmlns="http://www.w3.org/2000/svg" viewBox="0 0 32 32">
  <rect width="32" height="32" rx="7" fill="#191036"/>
  <path d="M20 0 L12 19" stroke="#fff6dc" stroke-width="2"/>
  <circle cx="11" cy="21" r="7" fill="#ff6fae"/>
</svg>
