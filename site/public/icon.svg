<svg xmlns="http://www.w3.org/2000/svg" viewBox="0 0 32 32">
  <circle cx="16" cy="16" r="16" fill="#17120d"/>
  <path d="M4 14c0 9 11 11 12 2c1 9 12 7 12-2" fill="none" stroke="#f6c572" stroke-width="2.5" stroke-linecap="round" stroke-linejoin="round"/>
</svg>
