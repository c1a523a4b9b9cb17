450 242 838 676 175 827 106 199 135 101 903 331 93 912 894 1363 108 251 86 585
71 714 167 262 260 241 197 304 671 548 403 314 102 737 294 285 249 169 292 350
65 18 339 439 42 184 72 112 477 137 65 208 251 659 29 35 479 705 64 160
107 84 24 501 284 500 178 52 213 33 122 24 115 173 1547 758 1992 40 47 104
600 744 618 167 1202 61 121 533 287 92 1141 940 41 338 87 1040 111 44 662 109
35 793 331 174 69 636 100 158 91 1099 509 846 150 32 645 132 343 153 269 34
44 225 75 424 551 62 678 2448 364 214 742 156 295 737 187 377 279 184 103 625
158 271 386 806 101 234 174 83 289 636 2181 118 666 117 80 737 143 30 1015 611
71 906 612 105 328 97 44 220 427 506 110 96 64 220 717 185 2245 71 294 247
257 205 141 1135 236 188 1016 778 1155 647 164 380 176 76 422 233 486 357 449 965
173 4151 268 742 231 263 200 322 308 423 556 131 606 261 264 48 1771 89 86 626
2369 333 150 448 317 1053 314 259 28 94 51 420 80 242 1103 1620 47 30 77 242
117 680 292 425 1443 149 1335 59 413 40 72 76 158 617 1950 387 338 311 370 255
160 167 1020 1131 673 46 219 133 257 430 67 438 137 92 158 288 394 1674 443 547
97 255 132 357 144 75 246 157 165 66 1262 475 180 126 511 576 140 273 99 395
1321 67 1917 855 791 475 1965 33 636 236 285 745 115 97 1433 323 270 160 153 252
9529 50 293 18 1907 642 182 103 234 225 160 304 268 437 617 507 119 131 294 287
342 141 207 342 139 120 32 84 69 217 270 480 239 103 160 524 66 206 75 283
88 71 148 160 122 501 80 614 131 176 107 53 543 369 75 766 103 98 124 253
175 39 339 91 162 19 335 375 255 804 1045 1092 713 550 273 271 1573 268 250 104
272 107 227 83 438 401 824 77 355 562 20 171 48 75 895 1838 153 825 807 33
165 58 113 251 1869 26 89 184 18 114 64 182 646 625 254 3763 51 237 74 35
88 606 222 1331 96 290 94 101 965 502 63 584 1132 1937 172 331 134 743 433 35
40 158 390 157 172 126 206 207 183 185 513 875 445 108 171 230 105 266 95 330
195 309 486 526 62 94 185 54 49 140 97 37 370 440 46 332 89 1761 19 27
109 506 226 82 254 204 58 226 589 337 193 83 257 35 160 128 650 51 371 912
1294 939 181 170 685 15 2200 794 52 158 312 323 1106 204 104 130 1146 850 300 305
159 63 147 118 439 499 210 70 384 744 290 149 400 96 46 122 239 144 130 384
893 234 466 960 422 70 1432 312 246 508 746 183 462 429 314 108 59 588 178 348
182 78 446 70 502 547 32 373 615 299 133 267 397 329 195 127 334 149 916 112
300 275 73 61 249 1336 185 60 251 118 275 138 586 292 151 671 137 140 323 1099
108 395 125 118 145 153 1614 1057 175 19 300 1007 490 218 175 66 2229 81 315 39
69 139 521 344 78 108 1227 895 378 82 127 595 189 32 111 127 1091 1110 99 319
253 217 29 111 99 74 439 333 130 1423 134 146 74 1268 312 210 109 36 133 159
94 63 625 121 320 435 154 170 610 177 48 46 50 365 304 371 61 653 635 170
488 87 82 420 102 862 328 288 209 57 487 135 702 140 135 80 218 135 1079 29
434 301 711 635 717 58 974 249 277 234 313 484 129 179 236 443 300 414 237 210
268 324 431 329 235 265 141 304 476 780 137 391 154 137 349 35 147 334 409 136
76 69 407 194 540 136 290 96 1330 171 183 100 191 55 279 186 690 60 381 393
349 482 413 203 274 342 175 508 149 418 389 140 87 657 286 191 270 49 73 216
123 196 298 300 279 1078 212 219 793 191 36 58 615 105 326 202 307 354 226 152
469 293 258 932 153 337 338 522 271 174 1139 325 307 230 522 30 404 195 278 358
42 52 124 109 284 56 121 139 24 648 620 16 43 166 64 29 1199 1272 198 571
504 1378 196 99 287 124 1132 190 142 121 97 330 93 23 31 5346 573 446 588 289
225 592 328 80 120 978 512 1445 84 405 159 111 112 133 710 1220 25 404 66 270
222 94 282 270 1027 267 140 1808 132 66 157 538 480 330 101 266 100 958 265 86
39 80 110 635 356 191 163 42 81 263 63 233 864 145 253 900 712 794 141 590
70 287 611 991 294 373 474 483 40 963 238 707 37 350 403 134 584 667 1325 313
122 462 45 254 197 313 516 1031 1065 458 252 409 119 253 247 140 3799 277 144 354
529 455 93 132 313 57 414 295 834 210 160 490 153 28 475 75 478 491 175 352
78 194 100 39 294 79 461 271 127 80 49 88 342 191 472 976 183 384 488 159
728 733 65 613 986 11 206 97 1873 249 181 1816 399 335 146 1038 187 445 65 451
472 679 522 625 272 376 143 603 66 649 111 73 368 100 111 316 608 36 176 119
128 524 32 150 212 1235 1002 111 578 651 114 290 1334 409 475 163 529 401 136 524
228 6514 25 671 690 306 58 748 1064 121 347 117 79 474 353 96 160 316 139 530
92 759 800 259 208 481 124 166 254 56 2111 316 496 620 170 123 238 250 575 817
1241 363 476 157 565 396 170 116 206 247 196 37 580 296 110 168 181 205 1483 67
509 152 350 530 262 137 170 463 189 355 25 79 325 18 237 288 89 445 566 824
137 238 203 920 1269 366 302 56 130 144 144 280 250 409 90 302 27 306 73 244
371 62 1402 675 193 260 300 308 1014 272 163 292 204 224 117 232 68 27 99 208
764 96 401 159 165 63 242 284 1490 13 253 340 487 499 109 251 251 193 99 942
489 591 309 260 276 64 1413 778 84 76 56 311 2020 164 120 89 718 403 1020 244
138 100 211 1281 522 124 33 81 62 897 168 201 216 47 810 416 470 1572 314 144
687 182 790 21 331 456 25 134 1753 1598 122 175 263 91 182 168 89 358 613 62
92 309 109 55 1232 279 215 2985 262 379 174 280 276 137 401 1635 271 85 170 334
344 602 185 606 208 330 20 214 390 229 671 120 5968 77 405 112 781 341 416 26
431 191 54 61 91 878 694 29 174 311 182 132 329 967 4662 294 799 626 33 630
60 148 58 89 73 141 79 506 587 291 352 812 216 279 727 54 908 61 424 112
1025 197 279 165 76 710 268 50 77 70 279 137 105 544 22 179 446 286 446 211
649 233 1472 333 498 109 250 519 304 426 159 384 715 582 93 479 175 58 239 997
370 611 336 966 169 377 193 112 246 304 254 958 889 225 305 74 1356 240 338 427
328 108 338 91 82 662 167 550 320 913 126 185 1162 964 32 1097 241 157 152 1228
429 186 634 783 1690 42 1435 563 40 380 1508 311 1352 667 152 294 141 91 367 585
953 660 816 116 668 128 518 253 127 110 205 375 284 167 185 1008 521 204 96 82
89 270 402 585 384 261 553 163 45 932 152 428 448 73 1925 770 178 180 19 368
74 528 183 317 545 117 397 31 501 194 88 791 93 491 87 265 109 138 262 242
82 240 305 147 103 396 72 39 140 648 158 73 213 1194 118 238 152 986 580 423
224 185 82 512 89 845 230 452 472 476 173 409 62 5461 36 53 374 180 177 201
419 213 620 316 436 180 173 66 204 236 157 59 120 111 569 136 621 205 57 62
638 65 399 27 84 206 420 197 54 165 86 105 383 605 428 1367 230 860 2333 522
569 168 312 169 81 1458 113 132 211 204 570 1024 110 238 340 187 180 516 245 111
1794 115 218 1061 152 88 190 596 135 1443 449 94 228 140 131 312 197 405 385 117
108 2360 192 980 179 371 243 150 94 175 81 210 448 180 152 263 380 1307 423 200
121 949 281 651 197 123 444 428 1081 637 132 414 131 36 132 434 79 225 440 184
198 266 122 225 254 2171 423 149 4814 56 183 1459 861 252 44 81 462 128 1867 100
634 475 255 265 28 220 193 54 436 100 267 507 302 492 37 421 337 35 489 610
859 42 902 280 419 236 272 264 414 101 134 532 99 73 155 405 341 1164 291 408
19 139 67 60 485 1245 194 487 184 245 576 175 905 135 30 452 81 238 86 264
91 184 259 103 163 87 1079 1128 815 39 378 546 127 143 818 241 66 179 121 144
27 985 534 317 395 162 121 1225 336 182 246 85 166 177 250 195 1709 220 1014 498
513 155 241 429 84 157 122 1119 764 133 155 199 198 42 221 1295 617 271 274 1208
239 209 290 1733 1369 105 150 178 415 1021 215 200 95 146 171 510 318 154 197 519
77 150 490 177 116 224 268 180 472 299 46 42 648 166 193 191 891 392 137 476
461 589 317 108 63 29 538 555 56 85 1072 877 89 375 184 177 136 855 660 51
400 61 702 190 403 317 106 118 179 330 395 307 41 252 1367 267 895 296 1023 278
52 139 27 914 68 229 75 1039 455 560 300 1600 258 472 347 73 371 837 584 422
209 188 330 50 1079 40 976 267 397 285 314 537 698 306 22 507 990 311 95 65
491 779 148 44 1035 161 823 407 63 57 55 683 133 106 402 43 786 36 320 102
