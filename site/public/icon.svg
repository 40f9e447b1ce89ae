<svg xmlns="http://www.w3.org/2000/svg" viewBox="0 0 32 32">
  <path d="M0 0h32v8H0z" fill="#7fbbdc"/>
  <path d="M0 8h32v8H0z" fill="#c8623a"/>
  <path d="M0 16h32v8H0z" fill="#2f8f8c"/>
  <path d="M0 24h32v8H0z" fill="#8562c0"/>
  <path d="M13 3h6v17h5l-8 10l-8-10h5z" fill="#ffd257"/>
</svg>
