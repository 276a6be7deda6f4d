<svg xmlns="http://www.w3.org/2000/svg" viewBox="0 0 32 32">
  <path fill="#ff5a1f" fill-rule="evenodd" d="M16 1l13 7.5v15L16 31 3 23.5v-15zM16 10a6 6 0 1 0 0 12 6 6 0 0 0 0-12z"/>
</svg>
