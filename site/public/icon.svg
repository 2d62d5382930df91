<svg xmlns="http://www.w3.org/2000/svg" viewBox="-50 -50 100 100">
  <circle r="48" fill="#7b3fc4"/>
  <path d="M0-40 9-12 38-12 15 5 24 32 0 16-24 32-15 5-38-12-9-12Z" fill="#fff"/>
</svg>
