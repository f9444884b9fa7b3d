<svg xmlns="http://www.w3.org/2000/svg" viewBox="0 0 32 32">
  <rect width="32" height="32" rx="7" fill="#2f6b4a"/>
  <path d="M7 7l9 17 9-17M16 7l4.5 8.5M16 24v3" fill="none" stroke="#fffdf7" stroke-width="3" stroke-linecap="round" stroke-linejoin="round"/>
</svg>
