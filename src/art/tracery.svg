<!-- The holy things that fill the gaps around the rose, in the window's coordinates. -->
<g stroke="#0c0a10" stroke-linejoin="round">
  <g transform="translate(600 248)">
    <path d="M-41 -24A45 45 0 1 1 41 -24A45 45 0 1 1 0 47A45 45 0 1 1 -41 -24Z" fill="url(#ruby0)" stroke-width="16"/>
    <path d="M-41 -24A45 45 0 1 1 41 -24A45 45 0 1 1 0 47A45 45 0 1 1 -41 -24Z" fill="none" stroke="#f2c65a" stroke-width="6"/>
    <circle r="40" fill="url(#halo)" stroke-width="4"/>
    <path d="M-28 -8H28A12 12 0 1 1 46 0A12 12 0 1 1 28 8H-28A12 12 0 1 1 -46 0A12 12 0 1 1 -28 -8Z" transform="rotate(-24)" fill="#fffdf2" stroke-width="4"/>
  </g>
  <g id="orb" transform="translate(238 1075)">
    <path d="M-24 -24A25 25 0 1 1 24 -24A25 25 0 1 1 24 24A25 25 0 1 1 -24 24A25 25 0 1 1 -24 -24Z" fill="url(#amethyst0)" stroke-width="13"/>
    <path d="M-24 -24A25 25 0 1 1 24 -24A25 25 0 1 1 24 24A25 25 0 1 1 -24 24A25 25 0 1 1 -24 -24Z" fill="none" stroke="#f2c65a" stroke-width="4.5"/>
    <circle r="23" fill="#d6ec3c" stroke-width="4"/>
    <path d="M-15 -15Q0 0 -15 15M15 -15Q0 0 15 15" fill="none" stroke="#fff" stroke-width="3.5"/>
  </g>
  <use href="#orb" x="724"/>
  <g id="boss" transform="translate(457 1156)">
    <circle r="30" fill="url(#amber0)" stroke-width="6"/><use href="#paw" fill="#2a170c" stroke="none" transform="scale(1.25)"/>
  </g>
  <use href="#boss" x="286"/>
</g>
