<svg xmlns="http://www.w3.org/2000/svg" viewBox="0 0 32 32">
  <rect x="7" width="18" height="32" rx="9" fill="#0f1b2b"/>
  <circle cx="16" cy="9.5" r="5.5" fill="#f5b33c"/>
  <circle cx="16" cy="22.5" r="5.5" fill="#4fd1a1"/>
</svg>
