1 par 5: bare>fern ferns=2, bare>bell ferns=3456, puff>bare plants=0
2 par 6: bare>bell bells=2, fern>bell bells=23456, bell>puff puffs=23456, puff>fern ferns=23456
3 par 6: bare>puff puffs=2, bare>bell bells=23, bare>fern ferns=2, bell>bare ferns=23456
4 par 6: bare>bell bells=12, bell>puff puffs=123456, puff>fern ferns=123456, fern>bare bells=0
5 par 7: bare>puff puffs=2, bare>bell puffs=3, puff>bare puffs=3456, bell>fern bells=0, fern>bare puffs=0
6 par 9: bare>fern ferns=23, bare>puff bells=1 ferns=0, fern>bell bells=23, bell>bare ferns=01, puff>bare puffs=3456, puff>fern ferns=23456
7 par 7: bare>puff puffs=1, puff>fern ferns=3, fern>bell plants=01, bell>puff puffs=23, bell>bare plants=23
8 par 7: bare>puff puffs=2, puff>fern ferns=01, fern>bell plants=23456, bell>puff puffs=1, bell>bare plants=3
9 par 7: bare>bell bells=1, bell>puff puffs=1, puff>fern puffs=23, fern>bare puffs=3456, bell>bare puffs=12
10 par 7: bare>fern ferns=12, fern>puff ferns=3, puff>bell bells=123456, bell>fern ferns=123456, bell>bare plants=01
11 par 7: bare>bell bells=23, bell>fern puffs=23456, fern>puff puffs=01, puff>bell bells=01, bare>fern ferns=3
12 par 7: bare>fern ferns=2, fern>puff puffs=123456, puff>bell puffs=23, bell>fern ferns=123456, puff>fern bells=123456
13 par 7: bare>fern ferns=12, fern>puff puffs=1, puff>bell puffs=01, bell>bare bells=23456, puff>fern ferns=23
14 par 7: bare>puff puffs=23, puff>bell bells=23456, bell>fern ferns=23456, fern>puff puffs=0, fern>bell bells=3456
15 par 7: bare>fern ferns=12, fern>puff puffs=01, puff>bell bells=01, bell>fern ferns=23, puff>fern bells=2
16 par 6: bare>fern ferns=2, fern>puff ferns=3456, puff>bell puffs=123456, bell>bare plants=123456
17 par 7: bare>bell bells=23, bell>fern ferns=123456, fern>puff ferns=2, puff>bare plants=01, bare>puff puffs=01
18 par 7: bare>puff puffs=2, puff>fern plants=123456, fern>bell bells=12, bell>puff puffs=123456, puff>bare plants=0
19 par 7: bare>fern ferns=2, fern>bell bells=1, bell>puff puffs=1, puff>fern ferns=1, bell>fern plants=3456
20 par 7: bare>puff puffs=1, puff>bell puffs=23456, bell>fern ferns=2, fern>puff puffs=3, fern>bell bells=2
21 par 7: bare>bell bells=1, bell>puff puffs=123456, puff>fern puffs=23, fern>bare ferns=23, bell>fern bells=123456
22 par 7: bare>puff puffs=12, puff>bell bells=23, bell>fern bells=3456, fern>puff puffs=123456, fern>bell bells=3456
23 par 7: bare>bell bells=2, bell>fern ferns=23, fern>puff puffs=2, puff>bare plants=2, bare>fern ferns=3456
24 par 7: bare>puff puffs=23, puff>fern ferns=0, fern>bell bells=0, bell>puff puffs=23456, bare>fern bells=01
25 par 7: bare>puff puffs=2, puff>fern bells=12, fern>bell bells=2, bell>puff plants=0, bare>bell puffs=12
26 par 7: bare>puff puffs=12, puff>fern plants=23456, fern>bell bells=1, bell>puff puffs=1, bare>bell bells=12
27 par 7: bare>puff puffs=12, puff>bell bells=2, bell>fern ferns=0, fern>puff ferns=23, puff>fern bells=123456
28 par 7: bare>fern ferns=12, fern>bell bells=12, bell>puff puffs=23456, puff>bare plants=01, bell>bare ferns=12
29 par 7: bare>puff puffs=12, puff>bell bells=01, bell>fern ferns=123456, fern>puff bells=2, fern>bell ferns=3
30 par 7: bare>puff puffs=12, puff>fern ferns=1, fern>bell bells=3456, bell>puff bells=123456, puff>bell bells=01
31 par 7: bare>fern ferns=1, fern>puff ferns=01, puff>bell puffs=3456, bell>bare bells=12, bare>puff ferns=23
32 par 7: bare>puff puffs=23, puff>bell puffs=0, bell>fern ferns=12, fern>bare ferns=3, bare>bell ferns=12
33 par 7: bare>bell bells=1, bell>fern ferns=0, fern>puff bells=23, puff>bare bells=2, bare>fern bells=123456
34 par 7: bare>fern ferns=1, fern>bell bells=1, bell>puff bells=23456, puff>fern ferns=123456, fern>puff puffs=0
35 par 7: bare>bell bells=12, bell>fern ferns=23456, fern>puff puffs=0, puff>bare plants=23456, bare>fern ferns=23
36 par 7: bare>fern ferns=12, fern>bell bells=12, bell>puff plants=3, puff>bare plants=01, bell>fern ferns=123456
37 par 7: bare>fern ferns=23, fern>puff puffs=23456, puff>bell bells=23456, bell>fern ferns=1, bell>puff plants=12
38 par 6: bare>puff puffs=12, puff>bell puffs=23, bell>fern ferns=2, fern>puff bells=1
39 par 7: bare>puff puffs=23, puff>fern ferns=0, fern>bell ferns=12, bell>bare plants=01, bell>fern ferns=01
40 par 7: bare>fern ferns=1, fern>bell bells=23, bell>puff bells=23, puff>bare plants=12, puff>bell bells=01
41 par 7: bare>puff puffs=1, puff>bell bells=23, bell>fern ferns=23, fern>puff plants=23456, puff>fern ferns=1
42 par 7: bare>bell bells=12, bell>puff ferns=01, puff>fern puffs=123456, fern>bell plants=23456, bell>fern puffs=23456
43 par 7: bare>puff puffs=12, puff>fern ferns=0, fern>bell bells=12, bell>puff bells=23456, bare>fern ferns=123456
44 par 7: bare>fern ferns=12, fern>puff bells=3, puff>bell puffs=2, bell>bare plants=123456, fern>bell bells=1
45 par 7: bare>bell bells=2, bell>fern ferns=2, fern>puff puffs=1, puff>bell plants=23456, fern>bell bells=23456
46 par 7: bare>puff puffs=1, puff>bell ferns=01, bell>fern ferns=23456, fern>puff ferns=23456, puff>fern bells=2
47 par 7: bare>bell bells=2, bell>fern ferns=123456, fern>puff plants=12, puff>bare ferns=23456, puff>fern ferns=01
48 par 7: bare>bell bells=23, bell>fern ferns=23456, fern>puff bells=0, puff>bell bells=23456, bare>fern bells=3456
49 par 7: bare>puff puffs=12, puff>fern ferns=12, fern>bell ferns=3, bell>bare bells=23, fern>bare puffs=01
50 par 7: bare>puff puffs=1, puff>bell puffs=23456, bell>fern bells=123456, fern>puff ferns=3, bare>bell bells=3
51 par 7: bare>fern ferns=23, fern>puff plants=23, puff>bell bells=1, bell>fern ferns=123456, puff>bare plants=2
52 par 7: bare>fern ferns=2, fern>bell bells=01, bell>puff puffs=123456, puff>fern puffs=01, puff>bell bells=123456
53 par 7: bare>bell bells=2, bell>fern ferns=2, fern>puff ferns=3456, puff>bell puffs=123456, bell>bare plants=1
54 par 7: bare>bell bells=2, bell>fern ferns=12, fern>puff ferns=123456, puff>bell bells=123456, puff>fern ferns=3456
55 par 7: bare>fern ferns=2, fern>puff bells=12, puff>bell bells=0, bell>fern ferns=0, bell>puff puffs=3
56 par 7: bare>puff puffs=12, puff>bell bells=12, bell>fern ferns=0, fern>puff puffs=23456, fern>bare plants=0
57 par 7: bare>bell bells=12, bell>fern ferns=2, fern>puff bells=12, puff>bare plants=12, puff>fern ferns=23
58 par 7: bare>bell bells=23, bell>fern puffs=1, fern>puff plants=3456, puff>bell bells=3, puff>bare plants=123456
59 par 7: bare>puff puffs=1, puff>fern ferns=123456, fern>bell bells=3456, bell>puff ferns=3456, bare>bell plants=1
60 par 7: bare>fern ferns=2, fern>bell puffs=123456, bell>puff ferns=01, puff>fern ferns=2, puff>bell bells=0
61 par 7: bare>fern ferns=2, fern>puff puffs=3456, puff>bell bells=1, bell>fern puffs=12, bare>puff ferns=0
62 par 7: bare>bell bells=12, bell>fern puffs=0, fern>puff puffs=0, puff>bell plants=123456, bell>puff puffs=1
63 par 7: bare>puff puffs=23, puff>fern ferns=01, fern>bell bells=1, bell>puff puffs=01, bell>fern ferns=3
64 par 7: bare>fern ferns=1, fern>puff puffs=1, puff>bell bells=12, bell>fern ferns=0, puff>fern ferns=123456
65 par 7: bare>puff puffs=2, puff>bell puffs=123456, bell>fern ferns=123456, fern>puff puffs=12, fern>bell bells=23
66 par 7: bare>bell bells=23, bell>fern ferns=1, fern>puff bells=23, puff>bell bells=12, bell>puff plants=3
67 par 7: bare>puff puffs=2, puff>bell bells=12, bell>fern ferns=1, fern>puff puffs=123456, bare>bell ferns=3
68 par 7: bare>puff puffs=12, puff>fern bells=01, fern>bell ferns=23456, bell>puff puffs=12, bare>fern ferns=1
69 par 7: bare>puff puffs=12, puff>bell puffs=23456, bell>fern ferns=01, fern>bare ferns=123456, bell>bare plants=3456
70 par 7: bare>bell bells=12, bell>puff puffs=0, puff>fern ferns=0, fern>bare bells=123456, fern>puff puffs=3456
71 par 7: bare>puff puffs=2, puff>bell bells=23, bell>fern bells=3, fern>puff puffs=12, bare>fern ferns=1
72 par 7: bare>puff puffs=2, puff>bell ferns=2, bell>fern ferns=01, fern>puff ferns=23, fern>bare puffs=1
73 par 7: bare>puff puffs=12, puff>bell ferns=1, bell>fern ferns=123456, fern>puff puffs=12, puff>fern plants=23
74 par 7: bare>fern ferns=12, fern>puff puffs=12, puff>bell puffs=123456, bell>bare plants=23456, bare>puff ferns=123456
75 par 7: bare>puff puffs=1, puff>bell bells=12, bell>fern bells=12, fern>puff puffs=123456, bell>puff ferns=01
76 par 6: bare>puff puffs=23, puff>bell bells=1, bell>fern ferns=123456, fern>puff plants=123456
77 par 7: bare>bell bells=2, bell>fern ferns=0, fern>puff puffs=01, puff>bell ferns=2, bare>fern bells=1
78 par 6: bare>puff puffs=12, puff>bell bells=01, bell>fern ferns=1, fern>puff puffs=2
79 par 7: bare>fern ferns=23, fern>puff puffs=23, puff>bell bells=0, bell>bare ferns=1, fern>bare plants=01
80 par 7: bare>bell bells=2, bell>puff puffs=123456, puff>fern ferns=123456, fern>bell bells=0, fern>puff puffs=12
81 par 7: bare>puff puffs=1, puff>bell ferns=3456, bell>fern ferns=23456, fern>puff puffs=3, bare>fern ferns=1
82 par 7: bare>fern ferns=12, fern>puff puffs=1, puff>bell ferns=3456, bell>bare ferns=3, fern>bare plants=3
83 par 7: bare>fern ferns=12, fern>puff puffs=12, puff>bell bells=0, bell>bare plants=23456, bell>fern bells=01
84 par 7: bare>fern ferns=23, fern>puff bells=01, puff>bell bells=12, bell>bare bells=01, bare>bell plants=23456
85 par 7: bare>bell bells=12, bell>puff bells=23456, puff>fern ferns=23, fern>bell bells=2, bare>puff puffs=23
86 par 7: bare>bell bells=2, bell>puff puffs=1, puff>fern ferns=01, fern>bell bells=0, puff>bare ferns=2
87 par 7: bare>fern ferns=1, fern>puff ferns=2, puff>bell ferns=123456, bell>fern ferns=2, fern>bare plants=12
88 par 7: bare>fern ferns=12, fern>bell bells=123456, bell>puff puffs=0, puff>bare plants=123456, fern>puff ferns=2
89 par 7: bare>fern ferns=23, fern>puff ferns=123456, puff>bell puffs=23, bell>fern ferns=12, bell>bare puffs=23456
90 par 7: bare>puff puffs=12, puff>bell bells=0, bell>fern puffs=23456, fern>bare plants=1, bell>puff puffs=01
91 par 7: bare>fern ferns=12, fern>puff puffs=12, puff>bell bells=23, bell>fern plants=3456, bell>bare plants=23456
92 par 7: bare>puff puffs=2, puff>bell bells=23, bell>fern ferns=0, fern>puff puffs=23, bare>fern bells=23456
93 par 7: bare>bell bells=23, bell>fern ferns=2, fern>puff puffs=0, puff>bell bells=1, puff>bare plants=3
94 par 7: bare>fern ferns=1, fern>bell ferns=3, bell>puff ferns=1, puff>fern ferns=123456, fern>puff puffs=01
95 par 7: bare>bell bells=1, bell>fern ferns=123456, fern>puff puffs=12, puff>bare plants=123456, puff>bell bells=01
96 par 7: bare>bell bells=12, bell>fern ferns=1, fern>puff puffs=0, puff>bell bells=3456, bell>bare plants=3456
97 par 7: bare>bell bells=12, bell>fern ferns=23456, fern>puff puffs=12, puff>bell bells=3, bell>bare plants=3
98 par 7: bare>bell bells=2, bell>puff puffs=12, puff>fern ferns=01, fern>bell bells=01, bare>fern ferns=1
99 par 7: bare>bell bells=23, bell>puff puffs=2, puff>fern ferns=23456, fern>bell puffs=1, bell>fern ferns=3
100 par 7: bare>fern ferns=2, fern>bell bells=0, bell>puff puffs=0, puff>fern puffs=12, bell>fern ferns=12
