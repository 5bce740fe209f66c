<svg xmlns="http://www.w3.org/2000/svg" viewBox="0 0 32 32">
  <path d="M9 16h14l-7 15z" fill="#dfa04f"/>
  <path d="M8 13a8 9 0 1 1 16 0a2.7 2.7 0 1 1-4 4a3 3 0 0 1-4 .5a3 3 0 0 1-4-.5a2.7 2.7 0 1 1-4-4z" fill="#ee5c93"/>
</svg>
