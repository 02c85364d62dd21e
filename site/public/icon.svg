<svg xmlns="http://www.w3.org/2000/svg" viewBox="0 0 32 32">
  <rect width="32" height="32" rx="6" fill="#20292b"/>
  <path d="M19 6a10 10 0 1 0 7 14A9 9 0 0 1 19 6" fill="#ffe08a"/>
</svg>
