trunk      M 318 326 C 298 338 293 362 286 388 C 274 434 226 456 176 436
trunk      M 176 436 L 184 408
trunk      M 184 408 C 212 416 235 402 243 372 C 254 330 255 290 255 235
head       M 255 235 C 255 193 288 160 330 160 C 352 160 372 169 386 185
back       M 386 185 C 440 168 500 160 550 164 C 650 172 706 226 706 310 C 706 350 690 380 688 420
hind_leg   M 688 420 V 540
hind_leg   M 688 540 H 612
hind_leg   M 612 540 V 420
belly      M 612 420 Q 538 456 464 420
front_leg  M 464 420 V 540
front_leg  M 464 540 H 388
front_leg  M 388 540 V 350
chin       M 388 350 Q 346 352 318 326
ear        M 376 206 C 420 176 482 196 480 254 C 478 300 440 334 404 340
tail       M 704 286 C 736 300 742 350 742 392
eye        M 312 240
