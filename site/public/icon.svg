<svg xmlns="http://www.w3.org/2000/svg" viewBox="0 0 32 32">
  <rect width="32" height="32" rx="8" fill="#f5b544"/>
  <g fill="#0a1120">
    <ellipse cx="7.5" cy="15" rx="2.4" ry="3"/>
    <ellipse cx="12.7" cy="9.5" rx="2.6" ry="3.4"/>
    <ellipse cx="19.3" cy="9.5" rx="2.6" ry="3.4"/>
    <ellipse cx="24.5" cy="15" rx="2.4" ry="3"/>
    <path d="M16 15c4 0 7 5 7 8s-4 2-7 2-7 1-7-2 3-8 7-8z"/>
  </g>
</svg>
