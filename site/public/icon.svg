<svg xmlns="http://www.w3.org/2000/svg" viewBox="0 0 32 32" fill="none" stroke-width="3">
  <rect width="32" height="32" rx="7" fill="#0d0b0e"/>
  <ellipse cx="12" cy="16" rx="5" ry="11" stroke="#d6e8f8"/>
  <ellipse cx="22" cy="16" rx="3.5" ry="6" stroke="#ffc857"/>
</svg>
