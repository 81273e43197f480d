<!-- In the park's coordinates. The fist is at (0, 150), and the coat inherits its fill. -->
<g stroke="#0c0a10" stroke-width="5" stroke-linejoin="round" stroke-linecap="round">
  <!-- The halo has slipped. -->
  <circle cx="-92" cy="268" r="62" fill="url(#halo)"/>
  <circle cx="-92" cy="268" r="53" fill="none" stroke="#c07d12" stroke-dasharray="0 11.9"/>
  <!-- One foot has left the ground. -->
  <path d="M-52 470L-42 530L-12 526L-16 466ZM4 462L44 500L66 480L40 446Z" fill="#33406e"/>
  <path d="M-46 518L-40 566C-38 584 -14 590 10 582C12 570 -4 564 -10 556L-8 514ZM36 498L70 532L88 520C98 530 112 536 118 526C112 506 92 492 68 472Z" fill="#c4122f"/>
  <!-- The free arm carries the relic. -->
  <path d="M-84 322C-112 340 -126 376 -134 412L-106 420C-98 394 -88 376 -72 364Z"/>
  <path d="M-124 440l-12 -6M-124 440l12 -6M-124 440C-156 468 -148 500 -124 500S-92 468 -124 440Z" fill="#35c27a" stroke-width="4"/>
  <circle cx="-122" cy="427" r="13" fill="#f3c39c"/>
  <path d="M-86 320C-62 306 -40 300 -30 296L-18 178H16L10 310C16 360 42 410 72 450C30 486 -40 496 -92 478C-82 430 -96 370 -86 320Z"/>
  <path d="M-46 334C-40 380 -26 440 -12 484M-70 418L-66 478M16 408L40 464M-22 250L8 244M-24 268L4 262" fill="none" stroke-width="3"/>
  <path d="M-88 392Q-30 402 22 372L28 388Q-30 420 -87 409Z" fill="#6b3a16" stroke-width="4"/>
  <g fill="#0c0a10" stroke="none"><circle cx="-32" cy="350" r="4"/><circle cx="-26" cy="376" r="4"/><circle cx="-12" cy="432" r="4"/></g>
  <path d="M-20 170H18V188H-20Z" fill="#fff6e4" stroke-width="4"/>
  <path d="M-20 146C-20 130 22 130 22 146V160C22 176 -20 176 -20 160ZM-8 137V152M3 136V152M13 138V152" fill="#f3c39c" stroke-width="4"/>
  <!-- The scarf streams out behind. -->
  <path d="M-30 312C10 316 40 344 96 322L104 346C50 368 4 340 -34 330Z" fill="#e3163a" stroke-width="4"/>
  <path d="M22 328L16 346M50 331L50 353M76 328L80 352" stroke="#fff6e4" stroke-width="6" stroke-linecap="butt"/>
  <path d="M-92 312Q-56 322 -28 298L-22 320Q-54 346 -90 332Z" fill="#e3163a" stroke-width="4"/>
  <g transform="translate(-70 278) rotate(-20)">
    <path d="M-34 -12C-36 22 -20 42 0 42S36 22 34 -12C30 -40 -30 -40 -34 -12Z" fill="#f3c39c"/>
    <path d="M-36 -16C-38 -62 38 -62 36 -16Q0 -30 -36 -16Z" fill="#0caa5c"/><circle cy="-58" r="10" fill="#fff6e4" stroke-width="4"/>
    <path d="M-23 1a8.5 8.5 0 0 0 17 0ZM6 1a8.5 8.5 0 0 0 17 0Z" fill="#fff" stroke-width="2.5"/>
    <path d="M-14 3v0.1M15 3v0.1" stroke-width="6.5"/>
    <path d="M-26 -5L-8 -13M26 -5L8 -13M0 6L4 19H-2M-10 31Q0 25 10 31" fill="none" stroke-width="3"/>
    <path d="M-22 13q7 5 14 1M22 13q-7 5 -14 1" fill="none" stroke-width="1.5"/>
  </g>
</g>
