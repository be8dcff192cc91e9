<svg xmlns="http://www.w3.org/2000/svg" viewBox="0 0 32 32">
  <rect width="32" height="32" rx="7" fill="#10153a"/>
  <circle cx="16" cy="16" r="11.5" fill="none" stroke="#8ff0c8" stroke-width="1.6" stroke-linecap="round" stroke-dasharray="0 4.5"/>
  <circle cx="16" cy="16" r="6.5" fill="#68cf6e"/>
  <circle cx="24" cy="8" r="3.4" fill="#fff"/>
</svg>
