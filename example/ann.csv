start,end,low,high,source
2.0,6.1,3500,9000,wren
12.0,12.4,2000,6000,song thrush
12.9,13.3,2000,6000,song thrush
13.8,14.2,2200,6000,song thrush
21.0,24.0,1500,7000,blackbird
35.2,38.0,2000,8000,robin
47.0,51.0,2000,6500,blackcap
48.0,52.5,300,800,wood pigeon
75.0,79.0,2000,6500,blackcap
