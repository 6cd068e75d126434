<svg xmlns="http://www.w3.org/2000/svg" viewBox="0 0 32 32">
  <rect width="32" height="32" rx="7" fill="#1d1722"/>
  <path d="M8 26 5 14l6 3 4-13 6 9 4-3 2 16z" fill="#f59db1"/>
  <path d="m15 4 2 22h10l-2-16-4 3z" fill="#dd7593"/>
</svg>
