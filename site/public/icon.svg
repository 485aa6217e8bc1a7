<svg xmlns="http://www.w3.org/2000/svg" viewBox="-34 -42 68 68" stroke="#4a2f23" stroke-width="3" stroke-linecap="round" stroke-linejoin="round">
  <path fill="#f78fa7" d="M-24 -14q-9 -12 -5 -24q16 1 22 12zM24 -14q9 -12 5 -24q-16 1 -22 12z"/>
  <ellipse fill="#ffb9c4" cy="-3" rx="29" ry="26"/>
  <ellipse fill="#f78fa7" cy="5" rx="12" ry="9"/>
  <path stroke-width="5" d="M-11 -11v1M11 -11v1M-4 4v2M4 4v2"/>
</svg>
