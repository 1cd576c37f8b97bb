<svg xmlns="http://www.w3.org/2000/svg" viewBox="0 0 64 64">
  <path d="M0 0h32v64H0z" fill="#f8c630"/>
  <path d="M32 0h32v64H32z" fill="#222a52"/>
  <path d="M32 13a13 13 0 0 0-9 22q3 3 3 8h6zM26 46h6v6h-2q-4-1-4-6z" fill="#222a52"/>
  <path d="M32 13a13 13 0 0 1 9 22q-3 3-3 8h-6zM38 46h-6v6h2q4-1 4-6z" fill="#f8c630"/>
</svg>
