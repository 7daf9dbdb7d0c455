<svg xmlns="http://www.w3.org/2000/svg" viewBox="0 0 1400 170">
  <defs>
    <linearGradient id="sky" x2="0" y2="1"><stop stop-color="#060c1e"/><stop offset=".75" stop-color="#16325a"/></linearGradient>
    <linearGradient id="aurora" x2="0" y2="1"><stop stop-color="#8a6bff" stop-opacity="0"/><stop offset=".45" stop-color="#3fd6c0" stop-opacity=".35"/><stop offset="1" stop-color="#6bffb0" stop-opacity=".9"/></linearGradient>
    <linearGradient id="snow" x2="0" y2="1"><stop stop-color="#8fb0dc"/><stop offset="1" stop-color="#c4d8f2"/></linearGradient>
    <radialGradient id="glow"><stop stop-color="#ffcf70" stop-opacity=".7"/><stop offset="1" stop-color="#ffcf70" stop-opacity="0"/></radialGradient>
    <filter id="blur" y="-50%" height="200%"><feGaussianBlur stdDeviation="5"/></filter>
    <path id="spruce" fill="#0b1a33" d="M0-34l5 12h-2l5 10h-3l5 10h-9v4h-2v-4h-9l5-10h-3l5-10h-2z"/>
  </defs>
  <rect width="1400" height="170" fill="url(#sky)"/>
  <g fill="#fff" opacity=".7">
    <circle cx="668" cy="23" r="1.2"/>
    <circle cx="1338" cy="10" r="0.6"/>
    <circle cx="1102" cy="16" r="0.9"/>
    <circle cx="1198" cy="11" r="0.7"/>
    <circle cx="81" cy="15" r="1.2"/>
    <circle cx="861" cy="12" r="0.7"/>
    <circle cx="190" cy="74" r="1.2"/>
    <circle cx="126" cy="76" r="0.6"/>
    <circle cx="462" cy="78" r="0.6"/>
    <circle cx="1186" cy="78" r="1.2"/>
    <circle cx="106" cy="32" r="0.6"/>
    <circle cx="1145" cy="21" r="0.9"/>
    <circle cx="863" cy="22" r="0.6"/>
    <circle cx="1174" cy="43" r="0.7"/>
    <circle cx="216" cy="78" r="0.7"/>
    <circle cx="767" cy="16" r="0.6"/>
    <circle cx="1160" cy="11" r="0.7"/>
    <circle cx="1021" cy="72" r="1.2"/>
    <circle cx="648" cy="63" r="1.2"/>
    <circle cx="745" cy="42" r="0.7"/>
    <circle cx="373" cy="35" r="0.6"/>
    <circle cx="1181" cy="42" r="1.2"/>
    <circle cx="708" cy="61" r="0.9"/>
    <circle cx="1252" cy="13" r="0.6"/>
    <circle cx="1053" cy="57" r="0.7"/>
    <circle cx="705" cy="23" r="1.2"/>
    <circle cx="868" cy="9" r="0.6"/>
    <circle cx="1147" cy="77" r="0.9"/>
    <circle cx="701" cy="48" r="1.2"/>
    <circle cx="1192" cy="62" r="0.6"/>
    <circle cx="196" cy="38" r="1.2"/>
    <circle cx="1365" cy="12" r="0.6"/>
    <circle cx="639" cy="77" r="1.2"/>
    <circle cx="587" cy="53" r="0.9"/>
    <circle cx="51" cy="63" r="0.9"/>
    <circle cx="349" cy="18" r="1.2"/>
    <circle cx="125" cy="31" r="0.9"/>
    <circle cx="269" cy="35" r="1.2"/>
    <circle cx="805" cy="67" r="0.6"/>
    <circle cx="345" cy="61" r="1.2"/>
    <circle cx="1130" cy="39" r="0.7"/>
    <circle cx="886" cy="74" r="0.9"/>
  </g>
  <g fill="url(#aurora)" filter="url(#blur)">
    <path opacity=".65" d="M40 76C300-40 420 40 620-10S980 10 1260-10C1000 70 820 10 630 52S330 20 40 76z"/>
    <path opacity=".55" d="M700 80C860 20 1020 40 1140 10S1330 10 1420-10V34C1320 66 1240 36 1130 62S880 50 700 80z"/>
  </g>
  <path fill="#27497a" d="M0 108l70-26 46 14 78-34 58 30 50-12 84 28 96-30 54 14 62-36 44 22 30-8 82 40 104-26 58 16 84-30 70 32 66-14 92 22 84-26 88 24v62H0z"/>
  <path fill="#6f93c6" d="M194 62l-26 11 16 1 8 7 8-9 18 2zM598 56l-26 15 16-2 8 8 10-8 18 0zM1000 68l-26 9 16 2 8 6 8-7 16 0z"/>
  <path fill="#18335c" d="M0 120c140-14 240 6 380-2s260-10 400-2 260 2 380-4 170 0 240 4v54H0z"/>
  <path fill="url(#snow)" d="M0 130c200-6 380 4 600 0s500-6 800-2v42H0z"/>
  <use href="#spruce" transform="translate(18 134) scale(1.05)"/>
  <use href="#spruce" transform="translate(34 131) scale(1.05)"/>
  <use href="#spruce" transform="translate(58 130) scale(0.75)"/>
  <use href="#spruce" transform="translate(96 129) scale(0.75)"/>
  <use href="#spruce" transform="translate(112 130) scale(0.75)"/>
  <use href="#spruce" transform="translate(190 134) scale(0.75)"/>
  <use href="#spruce" transform="translate(206 129) scale(1.05)"/>
  <use href="#spruce" transform="translate(330 133) scale(0.75)"/>
  <use href="#spruce" transform="translate(348 131) scale(0.9)"/>
  <use href="#spruce" transform="translate(362 129) scale(0.75)"/>
  <use href="#spruce" transform="translate(470 132) scale(1.2)"/>
  <use href="#spruce" transform="translate(560 131) scale(1.2)"/>
  <use href="#spruce" transform="translate(578 133) scale(0.9)"/>
  <use href="#spruce" transform="translate(596 130) scale(1.2)"/>
  <use href="#spruce" transform="translate(720 133) scale(0.6)"/>
  <use href="#spruce" transform="translate(738 132) scale(1.2)"/>
  <use href="#spruce" transform="translate(850 132) scale(1.05)"/>
  <use href="#spruce" transform="translate(866 132) scale(1.05)"/>
  <use href="#spruce" transform="translate(884 129) scale(1.05)"/>
  <use href="#spruce" transform="translate(990 134) scale(1.05)"/>
  <use href="#spruce" transform="translate(1080 129) scale(0.75)"/>
  <use href="#spruce" transform="translate(1098 129) scale(0.75)"/>
  <use href="#spruce" transform="translate(1160 132) scale(0.75)"/>
  <use href="#spruce" transform="translate(1182 129) scale(0.9)"/>
  <use href="#spruce" transform="translate(1196 133) scale(0.6)"/>
  <use href="#spruce" transform="translate(1372 129) scale(0.6)"/>
  <use href="#spruce" transform="translate(1388 133) scale(0.75)"/>
  <path fill="none" stroke="#7396c8" stroke-width="2" stroke-dasharray="2 7" stroke-linecap="round" d="M0 148H1290"/>
  <g transform="translate(1328 146)">
    <ellipse rx="78" ry="36" cy="-6" fill="url(#glow)"/>
    <path fill="none" stroke="#c4d8f2" stroke-opacity=".4" stroke-width="4" stroke-linecap="round" d="M19-56c-6-8 6-12 0-20s2-12 8-18"/>
    <path fill="#2b1d1a" d="M15-53h8v20h-8zM-32 0v-28l32-18 32 18v28z"/>
    <path stroke="#4a342b" d="M-32-7h64M-32-14h64M-32-21h64M-30-28h60"/>
    <path fill="none" stroke="#eef4ff" stroke-width="6" stroke-linecap="round" stroke-linejoin="round" d="M-37-26l37-21 37 21"/>
    <path fill="#ffcf70" d="M-22-22h13v22h-13zM5-22h8v5H5zM14-22h8v5h-8zM5-16h8v5H5zM14-16h8v5h-8z"/>
  </g>
</svg>
