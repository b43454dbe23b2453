<svg xmlns="http://www.w3.org/2000/svg" viewBox="0 0 32 32">
  <rect width="32" height="32" rx="7" fill="#0b1530"/>
  <path d="M17 9c-7 6 6 10-2 19" fill="none" stroke="#dce6f5" stroke-width="5" stroke-linecap="round"/>
  <path d="M18 7l3-4M19 8l6-3M20 9l6 1" stroke="#ff5a5f" stroke-width="1.6" stroke-linecap="round"/>
</svg>
