<svg xmlns="http://www.w3.org/2000/svg" viewBox="0 0 32 32">
  <rect width="32" height="32" rx="7" fill="#172124"/>
  <path d="M8 13v6M13.3 8v16M18.7 11v10M24 14v4" stroke="#6fd3dd" stroke-width="3" stroke-linecap="round"/>
</svg>
