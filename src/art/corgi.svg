<path d="M14 -50C28 -82 52 -100 68 -98C78 -76 70 -40 52 -20Z" fill="#e8862a"/>
<path d="M32 -50C40 -68 52 -80 61 -83C65 -68 60 -48 51 -36Z" fill="#f7bfa8" stroke-width="2"/>
<path d="M-1 -56C34 -56 54 -36 58 -8L68 12L57 16L60 28C44 44 24 56 -1 57" fill="#e8862a"/>
<path d="M-2 -54H4C5 -26 9 -4 24 4C38 10 50 12 57 17L58 28C44 44 24 56 -2 57" fill="#fff6e4" stroke-width="2.5"/>
