trunk      M 338 300 C 312 310 302 340 296 370 C 288 414 240 428 206 398
trunk      M 206 398 L 224 376
trunk      M 224 376 C 246 392 264 378 266 352 C 270 310 276 270 278 220
head       M 278 220 C 280 180 310 148 350 148 C 380 148 404 164 416 188
back       M 416 188 C 530 186 630 290 654 420 C 664 490 640 550 580 550
hind_leg   M 580 550 H 480
hind_leg   M 480 550 C 462 530 462 492 480 474
hind_leg   M 480 474 L 548 480
belly      M 548 480 Q 480 448 446 394
front_leg  M 446 394 L 428 550
front_leg  M 428 550 H 356
front_leg  M 356 550 L 376 330
chin       M 376 330 Q 350 322 338 300
ear        M 398 212 C 440 192 494 222 490 270 C 486 312 452 338 412 336
tail       M 648 512 C 690 540 730 520 742 478
eye        M 334 226
