<svg xmlns="http://www.w3.org/2000/svg" viewBox="0 0 32 32">
  <path d="M5 15h22v14H5z" fill="#c9603f"/>
  <path d="M1 16 16 2l15 14z" fill="#61799a"/>
  <path d="M13 19h6v10h-6z" fill="#2f7d62"/>
</svg>
