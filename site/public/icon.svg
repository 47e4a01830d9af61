<svg xmlns="http://www.w3.org/2000/svg" viewBox="0 0 32 32">
  <rect width="32" height="32" rx="7" fill="#1f86b4"/>
  <path d="M16 4l9 12h-6v11h-6V16H7z" fill="#ffc247" stroke="#10222e" stroke-width="1.5" stroke-linejoin="round"/>
</svg>
