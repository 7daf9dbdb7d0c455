<svg xmlns="http://www.w3.org/2000/svg" viewBox="0 0 120 36">
  <defs>
    <linearGradient id="beam"><stop stop-color="#ffe7ad" stop-opacity=".85"/><stop offset="1" stop-color="#ffe7ad" stop-opacity="0"/></linearGradient>
    <g id="dog">
      <path d="M2 24.5c4-1.5 9-1 12-2l2-2.5.4-3 1.8 2.5 1.6.5 3.2 2-.6 1.4-3.4.4-2.5 4.2c-4 1.6-8 .2-13 1z"/>
      <path fill="none" stroke="#0a1428" stroke-width="1.7" stroke-linecap="round" stroke-linejoin="round" d="M3 25c-3-1-3.5-4-2-5.5M4 27l-1.5 4-3.5 2M6 27l1 3.5-1.5 3.5M14 27l-1 4-2 2.5M15.5 26.5l3 3.5 3 3"/>
    </g>
  </defs>
  <path fill="url(#beam)" d="M12 5l108 12v19H62z"/>
  <g fill="#0a1428">
    <circle cx="9" cy="5" r="3.6"/>
    <path d="M5.5 8.5h6l5 8-1.5 1.5-3.5-4v7l-1 12.5H7.5l.2-9-4.2 8.5-2.5-1 3-10.5z"/>
    <path d="M15 21c7 0 14 4 18 10H15z"/>
    <path fill="none" stroke="#0a1428" stroke-width="1.5" stroke-linecap="round" d="M1 34.5h32c3 0 5-2 5-4.5M15 16v18M28 31v3"/>
    <path fill="none" stroke="#0a1428" stroke-width=".7" d="M37 31l10-4h55"/>
    <use href="#dog" x="45"/><use href="#dog" x="70.5"/><use href="#dog" x="96"/>
  </g>
  <circle cx="12" cy="4.8" r="1.5" fill="#fff3cf"/>
</svg>
