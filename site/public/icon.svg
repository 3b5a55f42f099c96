<svg xmlns="http://www.w3.org/2000/svg" viewBox="0 0 32 32">
  <path d="M1 16Q16 -2 31 16Q16 34 1 16Z" fill="#f0c24b"/>
  <circle cx="16" cy="16" r="6.5" fill="#0d130f"/>
  <circle cx="18.5" cy="13.5" r="2" fill="#fff"/>
</svg>
