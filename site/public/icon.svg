<svg xmlns="http://www.w3.org/2000/svg" viewBox="0 0 32 32">
  <rect width="32" height="32" rx="7" fill="#141b31"/>
  <path d="M4 9 L14 23 H19 L23 9 H28" fill="none" stroke="#ffd37a" stroke-width="3" stroke-linecap="round" stroke-linejoin="round"/>
</svg>
