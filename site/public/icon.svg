<svg xmlns="http://www.w3.org/2000/svg" viewBox="0 0 32 32">
  <rect width="32" height="32" rx="7" fill="#190f20"/>
  <path d="M7 19a9 6 0 0 1 18 0z" fill="#f0620e"/>
  <path d="M4 19h24a12 9 0 0 1-24 0z" fill="#fdf0d8"/>
  <path d="M12 10c-3-3 3-3 0-6m8 6c-3-3 3-3 0-6" fill="none" stroke="#ff9a2e" stroke-width="2" stroke-linecap="round"/>
</svg>
