<!-- The origin is the middle of the panel's top edge. It's 860 wide and 640 high. -->
<g stroke="#0c0a10" stroke-width="5" stroke-linejoin="round" stroke-linecap="round">
  <path d="M-430 470Q-300 400 -150 470T130 460T430 450V640H-430Z" fill="url(#amethyst1)"/>
  <path d="M-430 540Q-220 490 0 530T430 520V640H-430Z" fill="url(#emerald1)"/>
  <path d="M-300 520L-270 640M-120 517L-160 640M170 550L150 640M330 542L360 640" fill="none" stroke-width="4"/>
  <!-- The lamp post. -->
  <circle cx="-325" cy="268" r="78" fill="url(#amber0)"/>
  <circle cx="-325" cy="268" r="52" fill="none" stroke="#fff3c0" stroke-opacity="0.6" stroke-width="44" stroke-dasharray="4 14.15" stroke-linecap="butt"/>
  <path d="M-333 310V510L-346 532V566H-304V532L-317 510V310ZM-358 244L-325 212L-292 244Z" fill="#2c4f63"/>
  <path d="M-353 244H-297L-309 310H-341Z" fill="url(#halo)"/><path d="M-325 244V310" stroke-width="3"/>
  <!-- The hydrant, and the squirrel who started it. -->
  <path d="M274 500H356V522H274ZM290 566V478C290 440 340 440 340 478V566ZM280 566H350V580H280ZM282 476H348V487H282Z" fill="url(#ruby1)"/>
  <circle cx="315" cy="514" r="11" fill="#f2c65a" stroke-width="3.5"/>
  <g fill="#e07a26" stroke-width="4">
    <path d="M326 446C372 448 380 408 366 388C360 376 372 368 382 376C384 344 340 338 334 372C330 396 350 412 326 430Z"/>
    <path d="M296 448C300 440 304 440 304 440C294 428 296 414 302 404C288 406 280 400 282 393C286 384 294 379 302 378L308 364L316 382C322 388 320 396 319 400C338 412 342 436 330 448Z"/>
  </g>
  <circle cx="298" cy="391" r="2.8" fill="#0c0a10" stroke="none"/>
  <!-- A cloud that rains on one person. -->
  <path d="M-214 262l-8 26M-182 270l-8 26M-150 264l-8 26M-228 314l-8 26M-196 322l-8 26M-164 316l-8 26M-210 376l-8 26M-242 368l-8 26" stroke="#9fdcff" stroke-width="5"/>
  <path d="M-226 246C-258 244 -254 204 -226 206C-226 172 -180 162 -166 190C-142 176 -114 196 -122 216C-98 222 -104 248 -126 246Z" fill="#9aa9c9"/>
</g>
