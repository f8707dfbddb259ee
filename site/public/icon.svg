<svg xmlns="http://www.w3.org/2000/svg" viewBox="0 0 32 32">
  <rect width="32" height="32" rx="7" fill="#075e4d"/>
  <rect width="32" height="28" rx="7" fill="#cdf0e1"/>
  <text x="16" y="23" text-anchor="middle" font-family="Georgia, serif" font-size="26" font-weight="700" fill="#075e4d">é</text>
</svg>
