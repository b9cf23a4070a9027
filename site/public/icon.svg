<svg xmlns="http://www.w3.org/2000/svg" viewBox="0 0 32 32" fill="none" stroke-width="4" stroke-linecap="round" stroke-linejoin="round">
  <path d="M3 6h9" stroke="#dd8f00"/>
  <path d="M12 6v10h14v8" stroke="#0b7a75"/>
  <circle cx="26" cy="26" r="5" fill="#c8203f"/>
</svg>
