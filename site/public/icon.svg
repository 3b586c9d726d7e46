<svg xmlns="http://www.w3.org/2000/svg" viewBox="0 0 32 32">
  <circle cx="16" cy="16" r="16" fill="#0b3550"/>
  <path d="M7 24a12 12 0 0 0 19-10a8.5 8.5 0 0 0-17 0a5.5 5.5 0 0 0 11 0a3 3 0 0 0-6 0" fill="none" stroke="#e2b25a" stroke-width="2.6" stroke-linecap="round"/>
</svg>
