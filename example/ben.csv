start,end,low,high,source
2.1,6.0,3600,8800,wren
11.9,14.3,1900,6200,song thrush
21.1,24.1,1500,7500,thrush
35.9,38.6,2000,8500,robin
47.1,51.2,1800,6500,garden warbler
75.2,79.1,1800,6000,garden warbler
92.0,104.0,50,900,aircraft
