<svg xmlns="http://www.w3.org/2000/svg" viewBox="0 0 32 32">
  <ellipse cx="16" cy="22" rx="12" ry="10" fill="#2cc0b3"/>
  <circle cx="16" cy="9" r="8.5" fill="#ff9257"/>
  <path d="M12.5 11q3.5 3.5 7 0" fill="none" stroke="#3b1a12" stroke-width="1.5" stroke-linecap="round"/>
</svg>
