<svg xmlns="http://www.w3.org/2000/svg" viewBox="0 0 32 32">
  <rect width="32" height="32" rx="7" fill="#123c4e"/>
  <path fill="#e8b04a" d="M13 7h4l1 6h-6z"/>
  <path fill="#f3efe4" d="M8 19v-6h14l3 6z"/>
  <path fill="#c2412f" d="M3 19h26l-4 7h-19z"/>
</svg>
