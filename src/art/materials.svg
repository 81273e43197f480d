<linearGradient id="scroll" x2="0" y2="1">
  <stop stop-color="#d8b469"/><stop offset="0.45" stop-color="#fdf2cf"/><stop offset="1" stop-color="#d3aa5b"/>
</linearGradient>
<radialGradient id="halo">
  <stop stop-color="#fffbe2"/><stop offset="0.62" stop-color="#fbdf86"/><stop offset="1" stop-color="#e09c22"/>
</radialGradient>
<g id="paw">
  <path d="M0 -1C5 -1 6 3 9 6C12 11 7 14 3 12Q0 11 -3 12C-7 14 -12 11 -9 6C-6 3 -5 -1 0 -1Z"/>
  <ellipse cx="-4.2" cy="-8" rx="3.2" ry="4.8"/><ellipse cx="4.2" cy="-8" rx="3.2" ry="4.8"/>
  <ellipse cx="-11" cy="-2" rx="2.8" ry="4"/><ellipse cx="11" cy="-2" rx="2.8" ry="4"/>
</g>
<!-- Painted on the panes. -->
<pattern id="paws" width="76" height="76" patternUnits="userSpaceOnUse">
  <g opacity="0.13">
    <path d="M0 38Q19 19 38 0Q57 19 76 38Q57 57 38 76Q19 57 0 38" fill="none" stroke="#fff" stroke-width="1.5"/>
    <use href="#paw" fill="#fff" transform="translate(38 38) scale(0.8)"/>
    <circle r="5"/><circle cx="76" r="5"/><circle cy="76" r="5"/><circle cx="76" cy="76" r="5"/>
  </g>
</pattern>
<pattern id="ashlar" width="240" height="160" patternUnits="userSpaceOnUse">
  <rect width="240" height="160" fill="#19161d"/>
  <path d="M0 0h120v80h-120z" fill="#1d1a21"/><path d="M60 80h120v80h-120z" fill="#16131a"/>
  <path d="M0 1h240M0 80h240M1 0v80M120 0v80M60 80v80M180 80v80" stroke="#0c0a0e" stroke-width="3"/>
</pattern>
<!-- The clouds and streaks of hand-blown glass. -->
<filter id="seedy" x="0" y="0" width="1" height="1">
  <feTurbulence type="fractalNoise" baseFrequency="0.035 0.012" numOctaves="4" seed="3"/>
  <feColorMatrix values="0 0 0 0 0  0 0 0 0 0  0 0 0 0 0.03  0.55 0 0 0 -0.24"/>
</filter>
