<svg xmlns="http://www.w3.org/2000/svg" width="32" height="32" viewBox="0 0 32 32">
  <path d="M12 12 29 29" stroke="#fff" stroke-width="5.5" stroke-linecap="round"/>
  <path d="M12 12 29 29" stroke="#7a4a28" stroke-width="3.5" stroke-linecap="round"/>
  <path d="M2 2C10 2 16 7 14.5 14.5 7 16 2 10 2 2Z" fill="#f5bd1f" stroke="#7a4a28"/>
</svg>
