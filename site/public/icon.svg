<svg xmlns="http://www.w3.org/2000/svg" viewBox="0 0 32 32">
  <path d="M1 6h15L8.5 27z" fill="#f0647c"/>
  <path d="M16 6h15l-7.5 21z" fill="#1fb3a3"/>
</svg>
