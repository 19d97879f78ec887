<svg xmlns="http://www.w3.org/2000/svg" viewBox="0 0 32 32">
  <rect width="32" height="32" rx="7" fill="#2f6b3a"/>
  <path d="M23 10l7 3-7 2z" fill="#f58a1f"/>
  <path d="M4 14l9 3h11c1 13-21 15-20-3z" fill="#ffdf4f"/>
  <circle cx="18" cy="12" r="6.5" fill="#ffdf4f"/>
  <circle cx="20" cy="11" r="1.3" fill="#2b2622"/>
</svg>
