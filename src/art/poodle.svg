<path d="M42 -42C56 -54 74 -42 72 -26C88 -22 90 -2 82 6C96 18 90 38 80 42C82 62 58 70 48 56C32 54 34 30 40 20Z" fill="#f6cfd6"/>
<path d="M-1 -52C30 -52 45 -34 45 -8C45 16 32 26 27 40C22 54 10 58 -1 58" fill="#fdeee9"/>
<path d="M-2 -86C8 -94 26 -90 30 -78C46 -80 56 -64 49 -52C56 -38 40 -26 28 -34C20 -26 6 -27 -2 -34" fill="#f6cfd6"/>
<path d="M10 -68q10 -6 13 5M26 -52q9 -3 10 6M58 -16q11 -2 10 9M58 22q12 0 9 12" fill="none" stroke-width="2" opacity="0.5"/>
