<svg xmlns="http://www.w3.org/2000/svg" viewBox="-4 -4 32 32">
  <rect x="-4" y="-4" width="32" height="32" rx="7" fill="#ecd9b4"/>
  <path d="M2 12Q12 2 22 12Q12 22 2 12M12 10.5v3" fill="none" stroke="#1f5591" stroke-width="2.6" stroke-linecap="round"/>
</svg>
