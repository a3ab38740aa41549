<svg xmlns="http://www.w3.org/2000/svg" viewBox="0 0 32 32">
  <rect width="32" height="32" rx="7" fill="#0f5c63"/>
  <path d="M6 7l14 13v5H6z" fill="#8fcac4"/>
  <path d="M20 20h6v5h-6z" fill="#eda12f"/>
</svg>
