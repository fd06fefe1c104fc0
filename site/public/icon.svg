<svg xmlns="http://www.w3.org/2000/svg" viewBox="0 0 32 32">
  <rect width="32" height="32" rx="7" fill="#173f5f"/>
  <circle cx="16" cy="13" r="7" fill="#fffaee"/>
  <path d="M4 26C26 26 29 6 16 6S6 26 28 26" fill="none" stroke="#e2432e" stroke-width="4" stroke-linecap="round"/>
</svg>
