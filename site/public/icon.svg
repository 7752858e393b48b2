<svg xmlns="http://www.w3.org/2000/svg" viewBox="0 0 32 32">
  <circle cx="16" cy="16" r="16" fill="#251910"/>
  <path d="M10 22c10 2 2-14 12-12" fill="none" stroke="#d9a441" stroke-width="3"/>
  <circle cx="10" cy="22" r="4" fill="#d9a441"/>
  <circle cx="22" cy="10" r="4.5" fill="#f3e7cf"/>
</svg>
