<svg xmlns="http://www.w3.org/2000/svg" viewBox="0 0 32 32">
  <rect width="32" height="32" rx="7" fill="#0f766e"/>
  <path d="M6 8h20l-8 9v6l-4 3v-9z" fill="#fff"/>
</svg>
