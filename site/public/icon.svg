<svg xmlns="http://www.w3.org/2000/svg" viewBox="0 0 32 32">
  <rect width="32" height="32" rx="7" fill="#f4f0e6"/>
  <text x="16" y="24" font-family="serif" font-size="24" font-weight="bold" text-anchor="middle" fill="#1f5fa8">ft</text>
  <path d="M5 25 27 8" stroke="#cf3527" stroke-width="2.5" stroke-linecap="round"/>
</svg>
