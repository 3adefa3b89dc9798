<svg xmlns="http://www.w3.org/2000/svg" viewBox="0 0 32 32">
  <rect width="32" height="32" rx="6" fill="#142e2b"/>
  <rect x="9" y="4" width="14" height="24" rx="7" fill="none" stroke="#8fa8a0" stroke-width="2"/>
  <path d="M4 14h10v10H4zM18 8h10v10H18z" fill="#e0b354"/>
</svg>
