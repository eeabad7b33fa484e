group,listener,start,end,low,high,source,why,verdict
5,ann,47,51,2000,6500,blackcap,blackcap (ann) or garden warbler (ben),yes
5,ben,47.1,51.2,1800,6500,garden warbler,blackcap (ann) or garden warbler (ben),blackcap
6,ann,48,52.5,300,800,wood pigeon,wood pigeon missed by ben,yes
7,ann,75,79,2000,6500,blackcap,blackcap (ann) or garden warbler (ben),no
7,ben,75.2,79.1,1800,6000,garden warbler,blackcap (ann) or garden warbler (ben),yes
8,ben,92,104,50,900,aircraft,aircraft missed by ann,
