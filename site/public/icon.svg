<svg xmlns="http://www.w3.org/2000/svg" viewBox="0 0 32 32">
  <rect width="32" height="32" rx="6" fill="#101622"/>
  <path d="M10 27 21 5l9 22z" fill="#fbf7ee"/>
  <path d="M2 27l9-14 10 14z" fill="#ffc55c"/>
</svg>
