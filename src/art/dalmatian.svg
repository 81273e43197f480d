<path d="M-1 -60C34 -60 50 -40 50 -10C50 14 38 24 33 38C28 54 12 59 -1 59" fill="#fbfaf4"/>
<path d="M30 -55C58 -66 84 -40 80 -6C78 14 68 24 62 22C50 6 50 -30 30 -55Z" fill="#2b2833"/>
<g fill="#2b2833" stroke="none">
  <circle cx="12" cy="-45" r="5"/><circle cx="38" cy="8" r="4.5"/><circle cx="29" cy="-37" r="3"/>
  <circle cx="22" cy="84" r="6"/><circle cx="44" cy="106" r="7"/><circle cx="14" cy="128" r="5"/>
  <circle cx="38" cy="150" r="6"/><circle cx="26" cy="184" r="6.5"/><circle cx="76" cy="176" r="8"/>
  <circle cx="80" cy="206" r="6"/><circle cx="36" cy="214" r="4"/>
</g>
