trunk      M 385 335 C 330 335 280 300 272 230 C 268 190 270 160 246 132
trunk      M 246 132 L 268 114
trunk      M 268 114 C 302 150 300 190 308 225 C 316 258 338 268 356 250
head       M 356 250 C 366 215 392 198 424 198 C 444 198 462 205 474 216
back       M 474 216 C 530 204 590 212 640 228 C 730 256 770 310 768 380 C 767 410 760 435 764 460
hind_leg   M 764 460 L 782 570
hind_leg   M 782 570 H 708
hind_leg   M 708 570 L 690 468
belly      M 690 468 Q 620 496 548 464
front_leg  M 548 464 V 570
front_leg  M 548 570 H 474
front_leg  M 474 570 V 385
chin       M 474 385 Q 420 380 385 335
ear        M 462 244 C 506 216 568 234 564 290 C 560 336 526 368 492 372
tail       M 762 336 C 798 340 816 310 820 262
eye        M 410 272
