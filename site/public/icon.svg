<svg xmlns="http://www.w3.org/2000/svg" viewBox="0 0 32 32">
  <rect width="32" height="32" rx="7" fill="#101c33"/>
  <path d="M5 19h6v7H5z" fill="#efb548"/>
  <path d="M13 13h6v13h-6z" fill="#55b9e0"/>
  <path d="M21 6h6v20h-6z" fill="#ef8271"/>
</svg>
