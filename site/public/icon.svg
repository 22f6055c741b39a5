<svg xmlns="http://www.w3.org/2000/svg" viewBox="0 0 32 32" stroke="#1a1220" stroke-width="1.5" stroke-linejoin="round">
  <path fill="#9d5ce0" d="M16,2 23.5,15.5 16,20 8.5,15.5Z"/>
  <path fill="#3577e6" d="M1,29 8.5,15.5 16,20 16,29Z"/>
  <path fill="#f0b020" d="M31,29 23.5,15.5 16,20 16,29Z"/>
</svg>
