<svg xmlns="http://www.w3.org/2000/svg" viewBox="0 0 9 9">
  <rect width="9" height="9" rx="1.5" fill="#2d5c46"/>
  <path d="M4 1h1v7H4zM3 2h3v1H3zM2 4h5v1H2zM1 6h7v1H1z" fill="#f5eedc"/>
</svg>
