<svg xmlns="http://www.w3.org/2000/svg" viewBox="0 0 32 32">
  <path d="M3 14h26v14H3z" fill="#f3cf8e"/>
  <path d="M3 19h26v4H3z" fill="#e8577a"/>
  <path d="M3 15 19 5q9 3 10 10z" fill="#7b4a35"/>
  <circle cx="19" cy="8" r="4" fill="#e8577a"/>
</svg>
