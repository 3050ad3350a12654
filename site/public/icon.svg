<svg xmlns="http://www.w3.org/2000/svg" viewBox="0 0 32 32">
  <rect width="32" height="32" rx="7" fill="#0c2230"/>
  <path d="M16 5l9.5 5.5v11L16 27l-9.5-5.5v-11z" fill="none" stroke="#4fd1c0" stroke-width="2.5"/>
  <path d="M16 11v5l4 2" fill="none" stroke="#f5b544" stroke-width="2.5" stroke-linecap="round"/>
</svg>
