<svg xmlns="http://www.w3.org/2000/svg" viewBox="150 60 580 580">
<path fill="#7485aa" d="M 318 326 C 298 338 293 362 286 388 C 274 434 226 456 176 436 L 184 408 C 212 416 235 402 243 372 C 254 330 255 290 255 235 C 255 193 288 160 330 160 C 352 160 372 169 386 185 C 440 168 500 160 550 164 C 650 172 706 226 706 310 C 706 350 690 380 688 420 V 540 H 612 V 420 Q 538 456 464 420 V 540 H 388 V 350 Q 346 352 318 326"/>
<circle fill="white" cx="312" cy="240" r="18"/>
</svg>
