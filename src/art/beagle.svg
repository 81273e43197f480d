<path d="M-1 -60C35 -60 52 -38 52 -5C52 25 35 50 -1 56" fill="#d08a3c"/>
<path d="M-2 -58H5C6 -30 10 -8 24 10C38 30 26 56 -2 57" fill="#fff6e4" stroke-width="2.5"/>
<path d="M34 -52C66 -58 90 -10 84 34C80 64 52 62 50 30C50 0 48 -28 34 -52Z" fill="#7a3d16"/>
<path d="M60 -18C68 0 70 20 67 38" fill="none" stroke-width="2" opacity="0.5"/>
