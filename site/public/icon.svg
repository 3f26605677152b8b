<svg xmlns="http://www.w3.org/2000/svg" viewBox="0 0 32 32">
  <path d="M15 3a13 13 0 0 0 0 26z" fill="#0f6b55"/>
  <path d="M17 3a13 13 0 0 1 0 26z" fill="#72d2b4"/>
</svg>
