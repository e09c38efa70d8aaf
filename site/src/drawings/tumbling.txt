trunk      M 622 335 C 637 321 637 301 638 278 C 640 237 676 211 721 218
trunk      M 721 218 L 719 243
trunk      M 719 243 C 695 241 678 257 677 283 C 675 320 681 354 691 399
head       M 691 399 C 698 434 677 468 642 475 C 623 479 605 475 591 464
back       M 591 464 C 549 488 500 505 458 511 C 373 522 317 487 303 417 C 295 383 303 356 298 322
hind_leg   M 298 322 L 277 222
hind_leg   M 277 222 L 340 209
hind_leg   M 340 209 L 361 309
belly      M 361 309 Q 416 266 484 283
front_leg  M 484 283 L 463 183
front_leg  M 463 183 L 526 169
front_leg  M 526 169 L 560 327
chin       M 560 327 Q 594 318 622 335
ear        M 595 445 C 564 478 509 472 500 423 C 494 385 519 350 548 338
tail       M 308 436 C 279 430 266 390 258 355
eye        M 642 405
