<path d="M16 -52C26 -76 38 -92 48 -98C60 -78 62 -48 54 -24Z" fill="#566174"/>
<path d="M32 -52C36 -64 41 -74 46 -79C52 -66 52 -52 49 -40Z" fill="#f1e4e4" stroke-width="2"/>
<path d="M-1 -60C34 -60 54 -40 57 -12L69 6L59 10L66 26L52 28C42 46 22 57 -1 58" fill="#566174"/>
<path d="M-2 2C5 -8 6 -38 24 -38C42 -38 44 -8 56 6L52 28C42 46 22 57 -2 58" fill="#f7f8fb" stroke-width="2.5"/>
<circle cx="24" cy="-12" r="10.5" fill="#6cc6ff" stroke-width="2"/>
