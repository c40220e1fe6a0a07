0 323.15 -1.50067
24 331.15 -1.50125
48 339.15 -1.50226
72 347.15 -1.50401
96 355.15 -1.50698
120 363.15 -1.51199
144 371.15 -1.52039
168 379.15 -1.53455
192 387.15 -1.55857
216 395.15 -1.59992
240 403.15 -1.67228
264 411.15 -1.80084
288 419.15 -2.03056
312 427.15 -2.43261
336 435.15 -3.08236
360 443.15 -3.93695
384 451.15 -4.60868
408 459.15 -4.50614
432 467.15 -3.64897
456 475.15 -2.70131
480 483.15 -2.07339
504 491.15 -1.75109
528 499.15 -1.6055
552 507.15 -1.54363
576 515.15 -1.51802
600 523.15 -1.50749
624 531.15 -1.50315
648 539.15 -1.50134
