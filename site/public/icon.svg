<svg xmlns="http://www.w3.org/2000/svg" viewBox="0 0 32 32">
  <rect width="32" height="32" rx="7" fill="#0b3a63"/>
  <circle cx="21" cy="16" r="9" fill="#2cadc0"/>
  <circle cx="21" cy="16" r="5.5" fill="#f1dcaa"/>
  <path d="M4 10q4 6 0 12M8 7q6 9 0 18" fill="none" stroke="#fff" stroke-width="2.2" stroke-linecap="round"/>
</svg>
