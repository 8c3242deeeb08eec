<svg xmlns="http://www.w3.org/2000/svg" viewBox="0 0 32 32">
  <path d="M16 2 30 9 16 16 2 9z" fill="#e6c08c"/>
  <path d="M2 9 16 16v14L2 23z" fill="#d2a467"/>
  <path d="M30 9 16 16v14l14-7z" fill="#b5854b"/>
</svg>
