Agreed labels
group    start      end         Hz  source       differences
    1  0:02.10  0:06.00  3600-8800  wren
    2  0:12.00  0:14.20  2000-6000  song thrush  grouping
    3  0:21.10  0:24.00  1500-7000  thrush       specificity
    4  0:35.90  0:38.00  2000-8000  robin        timing
    5  0:47.10  0:51.00  2000-6500  warbler      confusion
    7  1:15.20  1:19.00  2000-6000  warbler      confusion

8 groups, from 9 labels by ann and 7 by ben
1  marked alike
1  missed by ann
1  missed by ben
0  kept apart from a sound in another pitch range
2  given conflicting names (confusion)
1  named more or less specifically (specificity)
1  split up differently (grouping)
1  started or ended differently (timing)
0  marked at different pitches (pitch)

Common confusions
sounds  ann        ben             difference
     2  blackcap   garden warbler  confusion
     1  blackbird  thrush          specificity

Stretches to hear again
  start      end  why
0:46.00  0:53.50  blackcap (ann) or garden warbler (ben)
                  wood pigeon missed by ben
1:31.00  1:45.00  aircraft missed by ann
1:14.00  1:20.10  blackcap (ann) or garden warbler (ben)
