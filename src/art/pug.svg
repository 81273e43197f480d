<path d="M-1 -56C42 -56 62 -34 62 2C62 38 36 58 -1 58" fill="#e6c391"/>
<path d="M32 -53C54 -66 80 -48 80 -24C74 -10 66 -6 62 -6C58 -26 48 -42 32 -53Z" fill="#3d302e"/>
<circle cx="26" cy="-10" r="17" fill="#8a6d58" stroke="none"/>
<path d="M-2 0C22 0 38 18 37 36C36 52 16 57 -2 56" fill="#6d574c" stroke-width="2.5"/>
<path d="M-1 -38Q14 -48 28 -38M-1 -26Q7 -35 15 -31M44 12Q50 28 42 40" fill="none" stroke-width="2.5" opacity="0.6"/>
