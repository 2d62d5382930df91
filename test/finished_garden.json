{"breaks":["third","first","third","second","first","third"],"kept":[{"seedling":{"cross":1,"pot":0},"genome":{"from_mother":219,"from_father":214},"is_on_shelf":true},{"seedling":{"cross":2,"pot":0},"genome":{"from_mother":222,"from_father":223},"is_on_shelf":true},{"seedling":{"cross":4,"pot":0},"genome":{"from_mother":158,"from_father":219},"is_on_shelf":true},{"seedling":{"cross":5,"pot":4},"genome":{"from_mother":159,"from_father":154},"is_on_shelf":true},{"seedling":{"cross":8,"pot":0},"genome":{"from_mother":91,"from_father":214},"is_on_shelf":true},{"seedling":{"cross":9,"pot":2},"genome":{"from_mother":95,"from_father":90},"is_on_shelf":true},{"seedling":{"cross":10,"pot":0},"genome":{"from_mother":158,"from_father":91},"is_on_shelf":true},{"seedling":{"cross":14,"pot":12},"genome":{"from_mother":27,"from_father":31},"is_on_shelf":true},{"seedling":{"cross":16,"pot":0},"genome":{"from_mother":214,"from_father":219},"is_on_shelf":true},{"seedling":{"cross":17,"pot":9},"genome":{"from_mother":214,"from_father":211},"is_on_shelf":true},{"seedling":{"cross":18,"pot":1},"genome":{"from_mother":211,"from_father":159},"is_on_shelf":true},{"seedling":{"cross":20,"pot":0},"genome":{"from_mother":151,"from_father":147},"is_on_shelf":true},{"seedling":{"cross":23,"pot":0},"genome":{"from_mother":203,"from_father":214},"is_on_shelf":true},{"seedling":{"cross":24,"pot":0},"genome":{"from_mother":207,"from_father":199},"is_on_shelf":true},{"seedling":{"cross":25,"pot":0},"genome":{"from_mother":199,"from_father":159},"is_on_shelf":true},{"seedling":{"cross":27,"pot":8},"genome":{"from_mother":143,"from_father":143},"is_on_shelf":true},{"seedling":{"cross":28,"pot":0},"genome":{"from_mother":199,"from_father":91},"is_on_shelf":true},{"seedling":{"cross":29,"pot":6},"genome":{"from_mother":79,"from_father":71},"is_on_shelf":true},{"seedling":{"cross":30,"pot":0},"genome":{"from_mother":143,"from_father":79},"is_on_shelf":true},{"seedling":{"cross":31,"pot":1},"genome":{"from_mother":15,"from_father":15},"is_on_shelf":true},{"seedling":{"cross":33,"pot":2},"genome":{"from_mother":253,"from_father":219},"is_on_shelf":true},{"seedling":{"cross":34,"pot":2},"genome":{"from_mother":253,"from_father":251},"is_on_shelf":true},{"seedling":{"cross":35,"pot":0},"genome":{"from_mother":255,"from_father":159},"is_on_shelf":true},{"seedling":{"cross":36,"pot":3},"genome":{"from_mother":191,"from_father":191},"is_on_shelf":true},{"seedling":{"cross":37,"pot":0},"genome":{"from_mother":255,"from_father":94},"is_on_shelf":true},{"seedling":{"cross":38,"pot":7},"genome":{"from_mother":126,"from_father":95},"is_on_shelf":true},{"seedling":{"cross":39,"pot":0},"genome":{"from_mother":191,"from_father":126},"is_on_shelf":true},{"seedling":{"cross":41,"pot":6},"genome":{"from_mother":62,"from_father":63},"is_on_shelf":true},{"seedling":{"cross":44,"pot":0},"genome":{"from_mother":219,"from_father":214},"is_on_shelf":true},{"seedling":{"cross":45,"pot":1},"genome":{"from_mother":214,"from_father":214},"is_on_shelf":true},{"seedling":{"cross":45,"pot":5},"genome":{"from_mother":214,"from_father":218},"is_on_shelf":true},{"seedling":{"cross":45,"pot":8},"genome":{"from_mother":218,"from_father":218},"is_on_shelf":true},{"seedling":{"cross":45,"pot":9},"genome":{"from_mother":219,"from_father":219},"is_on_shelf":true},{"seedling":{"cross":45,"pot":10},"genome":{"from_mother":218,"from_father":210},"is_on_shelf":true},{"seedling":{"cross":45,"pot":14},"genome":{"from_mother":218,"from_father":218},"is_on_shelf":true},{"seedling":{"cross":45,"pot":15},"genome":{"from_mother":210,"from_father":214},"is_on_shelf":true},{"seedling":{"cross":53,"pot":0},"genome":{"from_mother":214,"from_father":221},"is_on_shelf":true},{"seedling":{"cross":54,"pot":0},"genome":{"from_mother":214,"from_father":212},"is_on_shelf":true},{"seedling":{"cross":54,"pot":1},"genome":{"from_mother":212,"from_father":220},"is_on_shelf":true},{"seedling":{"cross":54,"pot":2},"genome":{"from_mother":212,"from_father":222},"is_on_shelf":true},{"seedling":{"cross":54,"pot":3},"genome":{"from_mother":214,"from_father":222},"is_on_shelf":true},{"seedling":{"cross":54,"pot":4},"genome":{"from_mother":222,"from_father":222},"is_on_shelf":true},{"seedling":{"cross":54,"pot":7},"genome":{"from_mother":220,"from_father":221},"is_on_shelf":true},{"seedling":{"cross":54,"pot":11},"genome":{"from_mother":221,"from_father":213},"is_on_shelf":true},{"seedling":{"cross":54,"pot":12},"genome":{"from_mother":213,"from_father":213},"is_on_shelf":true},{"seedling":{"cross":54,"pot":13},"genome":{"from_mother":222,"from_father":220},"is_on_shelf":true},{"seedling":{"cross":64,"pot":0},"genome":{"from_mother":221,"from_father":219},"is_on_shelf":true},{"seedling":{"cross":65,"pot":0},"genome":{"from_mother":217,"from_father":219},"is_on_shelf":true},{"seedling":{"cross":65,"pot":1},"genome":{"from_mother":219,"from_father":217},"is_on_shelf":true},{"seedling":{"cross":65,"pot":3},"genome":{"from_mother":217,"from_father":217},"is_on_shelf":true},{"seedling":{"cross":65,"pot":6},"genome":{"from_mother":217,"from_father":221},"is_on_shelf":true},{"seedling":{"cross":65,"pot":10},"genome":{"from_mother":217,"from_father":219},"is_on_shelf":true}],"crosses":[{"mother":{"packet":"moon"},"father":{"packet":"shell"},"pod":{"tosses":[{"mother":153,"father":191},{"mother":26,"father":106},{"mother":187,"father":255},{"mother":108,"father":137},{"mother":219,"father":235},{"mother":29,"father":17},{"mother":27,"father":167},{"mother":126,"father":75}]}},{"mother":{"packet":"moon"},"father":{"packet":"shell"},"pod":{"tosses":[{"mother":179,"father":133},{"mother":146,"father":100},{"mother":178,"father":36},{"mother":18,"father":97},{"mother":221,"father":141},{"mother":238,"father":245},{"mother":238,"father":171},{"mother":153,"father":227}]}},{"mother":{"kept":0},"father":{"kept":0},"pod":{"tosses":[{"mother":26,"father":185},{"mother":47,"father":191},{"mother":175,"father":60},{"mother":165,"father":56},{"mother":155,"father":191},{"mother":190,"father":90},{"mother":174,"father":245},{"mother":255,"father":26}]}},{"mother":{"packet":"lace"},"father":{"packet":"moon"},"pod":{"tosses":[{"mother":176,"father":163},{"mother":55,"father":136},{"mother":108,"father":102},{"mother":53,"father":183},{"mother":241,"father":49},{"mother":236,"father":174},{"mother":165,"father":193},{"mother":175,"father":28}]}},{"mother":{"packet":"lace"},"father":{"packet":"moon"},"pod":{"tosses":[{"mother":67,"father":233},{"mother":113,"father":250},{"mother":57,"father":156},{"mother":123,"father":185},{"mother":9,"father":86},{"mother":7,"father":242},{"mother":125,"father":158},{"mother":190,"father":97}]}},{"mother":{"kept":2},"father":{"kept":2},"pod":{"tosses":[{"mother":73,"father":154},{"mother":166,"father":210},{"mother":132,"father":200},{"mother":128,"father":207},{"mother":92,"father":97},{"mother":255,"father":64},{"mother":90,"father":189},{"mother":144,"father":223}]}},{"mother":{"packet":"vega"},"father":{"packet":"moon"},"pod":{"tosses":[{"mother":196,"father":240},{"mother":224,"father":36},{"mother":48,"father":11},{"mother":11,"father":207},{"mother":246,"father":241},{"mother":72,"father":70},{"mother":200,"father":180},{"mother":251,"father":46}]}},{"mother":{"packet":"vega"},"father":{"packet":"shell"},"pod":{"tosses":[{"mother":179,"father":71},{"mother":214,"father":251},{"mother":253,"father":223},{"mother":15,"father":26},{"mother":103,"father":38},{"mother":138,"father":187},{"mother":240,"father":225},{"mother":115,"father":143}]}},{"mother":{"packet":"vega"},"father":{"packet":"shell"},"pod":{"tosses":[{"mother":210,"father":154},{"mother":153,"father":241},{"mother":101,"father":56},{"mother":118,"father":155},{"mother":237,"father":215},{"mother":226,"father":130},{"mother":48,"father":189},{"mother":230,"father":244}]}},{"mother":{"kept":4},"father":{"kept":4},"pod":{"tosses":[{"mother":0,"father":64},{"mother":33,"father":187},{"mother":235,"father":190},{"mother":174,"father":129},{"mother":38,"father":116},{"mother":192,"father":253},{"mother":43,"father":194},{"mother":238,"father":242}]}},{"mother":{"kept":3},"father":{"kept":5},"pod":{"tosses":[{"mother":244,"father":105},{"mother":31,"father":17},{"mother":107,"father":63},{"mother":214,"father":42},{"mother":202,"father":169},{"mother":188,"father":33},{"mother":64,"father":141},{"mother":220,"father":131}]}},{"mother":{"kept":6},"father":{"kept":6},"pod":{"tosses":[{"mother":57,"father":22},{"mother":62,"father":113},{"mother":21,"father":78},{"mother":131,"father":254},{"mother":161,"father":58},{"mother":16,"father":86},{"mother":217,"father":19},{"mother":95,"father":214}]}},{"mother":{"kept":6},"father":{"kept":6},"pod":{"tosses":[{"mother":78,"father":207},{"mother":229,"father":239},{"mother":73,"father":67},{"mother":189,"father":210},{"mother":142,"father":176},{"mother":238,"father":37},{"mother":187,"father":23},{"mother":154,"father":78}]}},{"mother":{"kept":6},"father":{"kept":6},"pod":{"tosses":[{"mother":62,"father":200},{"mother":246,"father":27},{"mother":167,"father":112},{"mother":33,"father":144},{"mother":151,"father":113},{"mother":143,"father":125},{"mother":208,"father":53},{"mother":71,"father":167}]}},{"mother":{"kept":6},"father":{"kept":6},"pod":{"tosses":[{"mother":184,"father":160},{"mother":237,"father":241},{"mother":75,"father":197},{"mother":52,"father":193},{"mother":133,"father":187},{"mother":220,"father":214},{"mother":175,"father":207},{"mother":38,"father":193}]}},{"mother":{"packet":"shell"},"father":{"packet":"moon"},"pod":{"tosses":[{"mother":174,"father":103},{"mother":77,"father":30},{"mother":150,"father":51},{"mother":241,"father":228},{"mother":132,"father":225},{"mother":163,"father":123},{"mother":143,"father":87},{"mother":238,"father":93}]}},{"mother":{"packet":"shell"},"father":{"packet":"moon"},"pod":{"tosses":[{"mother":234,"father":4},{"mother":236,"father":13},{"mother":205,"father":179},{"mother":251,"father":104},{"mother":3,"father":96},{"mother":146,"father":37},{"mother":185,"father":202},{"mother":210,"father":164}]}},{"mother":{"kept":8},"father":{"kept":8},"pod":{"tosses":[{"mother":168,"father":176},{"mother":240,"father":247},{"mother":170,"father":240},{"mother":222,"father":226},{"mother":138,"father":169},{"mother":0,"father":243},{"mother":107,"father":54},{"mother":85,"father":27}]}},{"mother":{"kept":9},"father":{"kept":3},"pod":{"tosses":[{"mother":171,"father":185},{"mother":96,"father":253},{"mother":115,"father":128},{"mother":246,"father":188},{"mother":242,"father":96},{"mother":143,"father":26},{"mother":192,"father":225},{"mother":43,"father":10}]}},{"mother":{"kept":10},"father":{"kept":10},"pod":{"tosses":[{"mother":198,"father":123},{"mother":35,"father":91},{"mother":196,"father":160},{"mother":100,"father":200},{"mother":101,"father":60},{"mother":150,"father":73},{"mother":153,"father":21},{"mother":104,"father":86}]}},{"mother":{"kept":10},"father":{"kept":10},"pod":{"tosses":[{"mother":186,"father":46},{"mother":133,"father":91},{"mother":56,"father":16},{"mother":254,"father":138},{"mother":10,"father":129},{"mother":139,"father":174},{"mother":254,"father":244},{"mother":186,"father":180}]}},{"mother":{"packet":"crane"},"father":{"packet":"moon"},"pod":{"tosses":[{"mother":7,"father":206},{"mother":174,"father":81},{"mother":195,"father":5},{"mother":242,"father":112},{"mother":246,"father":42},{"mother":92,"father":168},{"mother":152,"father":239},{"mother":48,"father":134}]}},{"mother":{"packet":"crane"},"father":{"packet":"shell"},"pod":{"tosses":[{"mother":254,"father":32},{"mother":20,"father":30},{"mother":0,"father":84},{"mother":29,"father":135},{"mother":148,"father":109},{"mother":240,"father":148},{"mother":62,"father":35},{"mother":37,"father":19}]}},{"mother":{"packet":"crane"},"father":{"packet":"shell"},"pod":{"tosses":[{"mother":109,"father":102},{"mother":59,"father":54},{"mother":19,"father":229},{"mother":216,"father":171},{"mother":222,"father":236},{"mother":49,"father":53},{"mother":201,"father":241},{"mother":174,"father":45}]}},{"mother":{"kept":12},"father":{"kept":12},"pod":{"tosses":[{"mother":219,"father":209},{"mother":154,"father":253},{"mother":250,"father":45},{"mother":23,"father":13},{"mother":10,"father":124},{"mother":223,"father":25},{"mother":185,"father":121},{"mother":121,"father":88}]}},{"mother":{"kept":13},"father":{"kept":3},"pod":{"tosses":[{"mother":228,"father":77},{"mother":73,"father":27},{"mother":101,"father":172},{"mother":81,"father":26},{"mother":150,"father":9},{"mother":135,"father":117},{"mother":60,"father":245},{"mother":16,"father":243}]}},{"mother":{"kept":14},"father":{"kept":14},"pod":{"tosses":[{"mother":60,"father":125},{"mother":61,"father":47},{"mother":6,"father":150},{"mother":243,"father":45},{"mother":86,"father":55},{"mother":232,"father":217},{"mother":218,"father":53},{"mother":100,"father":38}]}},{"mother":{"kept":14},"father":{"kept":14},"pod":{"tosses":[{"mother":76,"father":202},{"mother":115,"father":187},{"mother":213,"father":54},{"mother":72,"father":139},{"mother":136,"father":4},{"mother":29,"father":45},{"mother":12,"father":204},{"mother":212,"father":100}]}},{"mother":{"kept":13},"father":{"kept":5},"pod":{"tosses":[{"mother":53,"father":137},{"mother":31,"father":85},{"mother":158,"father":75},{"mother":124,"father":166},{"mother":222,"father":182},{"mother":182,"father":147},{"mother":166,"father":168},{"mother":148,"father":213}]}},{"mother":{"kept":16},"father":{"kept":16},"pod":{"tosses":[{"mother":181,"father":31},{"mother":206,"father":158},{"mother":176,"father":143},{"mother":89,"father":120},{"mother":240,"father":21},{"mother":181,"father":172},{"mother":87,"father":62},{"mother":145,"father":148}]}},{"mother":{"kept":15},"father":{"kept":17},"pod":{"tosses":[{"mother":24,"father":47},{"mother":67,"father":205},{"mother":225,"father":38},{"mother":91,"father":220},{"mother":55,"father":38},{"mother":247,"father":2},{"mother":176,"father":158},{"mother":22,"father":64}]}},{"mother":{"kept":18},"father":{"kept":18},"pod":{"tosses":[{"mother":181,"father":133},{"mother":125,"father":123},{"mother":229,"father":128},{"mother":167,"father":128},{"mother":141,"father":61},{"mother":178,"father":225},{"mother":215,"father":64},{"mother":147,"father":158}]}},{"mother":{"packet":"frost"},"father":{"packet":"moon"},"pod":{"tosses":[{"mother":162,"father":97},{"mother":82,"father":44},{"mother":4,"father":18},{"mother":103,"father":192},{"mother":173,"father":15},{"mother":71,"father":111},{"mother":71,"father":122},{"mother":97,"father":76}]}},{"mother":{"packet":"frost"},"father":{"packet":"moon"},"pod":{"tosses":[{"mother":86,"father":165},{"mother":30,"father":244},{"mother":35,"father":174},{"mother":227,"father":145},{"mother":19,"father":101},{"mother":35,"father":178},{"mother":104,"father":232},{"mother":252,"father":137}]}},{"mother":{"kept":20},"father":{"kept":20},"pod":{"tosses":[{"mother":185,"father":115},{"mother":126,"father":206},{"mother":174,"father":112},{"mother":30,"father":246},{"mother":115,"father":118},{"mother":88,"father":207},{"mother":240,"father":41},{"mother":164,"father":50}]}},{"mother":{"kept":21},"father":{"kept":3},"pod":{"tosses":[{"mother":85,"father":151},{"mother":163,"father":168},{"mother":38,"father":11},{"mother":163,"father":52},{"mother":68,"father":65},{"mother":48,"father":51},{"mother":72,"father":230},{"mother":48,"father":93}]}},{"mother":{"kept":22},"father":{"kept":22},"pod":{"tosses":[{"mother":174,"father":250},{"mother":151,"father":0},{"mother":82,"father":121},{"mother":186,"father":178},{"mother":238,"father":79},{"mother":170,"father":122},{"mother":100,"father":58},{"mother":225,"father":69}]}},{"mother":{"kept":21},"father":{"kept":5},"pod":{"tosses":[{"mother":29,"father":134},{"mother":198,"father":209},{"mother":199,"father":70},{"mother":218,"father":26},{"mother":217,"father":56},{"mother":38,"father":194},{"mother":196,"father":216},{"mother":133,"father":218}]}},{"mother":{"kept":24},"father":{"kept":24},"pod":{"tosses":[{"mother":21,"father":29},{"mother":47,"father":196},{"mother":70,"father":8},{"mother":64,"father":164},{"mother":7,"father":161},{"mother":149,"father":180},{"mother":110,"father":188},{"mother":112,"father":25}]}},{"mother":{"kept":23},"father":{"kept":25},"pod":{"tosses":[{"mother":7,"father":123},{"mother":99,"father":157},{"mother":43,"father":87},{"mother":27,"father":181},{"mother":108,"father":249},{"mother":222,"father":218},{"mother":11,"father":223},{"mother":104,"father":70}]}},{"mother":{"kept":26},"father":{"kept":26},"pod":{"tosses":[{"mother":13,"father":12},{"mother":8,"father":52},{"mother":114,"father":209},{"mother":27,"father":71},{"mother":152,"father":95},{"mother":12,"father":89},{"mother":148,"father":103},{"mother":204,"father":214}]}},{"mother":{"kept":26},"father":{"kept":26},"pod":{"tosses":[{"mother":183,"father":25},{"mother":156,"father":180},{"mother":108,"father":70},{"mother":191,"father":186},{"mother":97,"father":253},{"mother":49,"father":215},{"mother":74,"father":107},{"mother":48,"father":19}]}},{"mother":{"packet":"frost"},"father":{"packet":"shell"},"pod":{"tosses":[{"mother":179,"father":133},{"mother":146,"father":100},{"mother":178,"father":36},{"mother":18,"father":97},{"mother":221,"father":141},{"mother":238,"father":245},{"mother":238,"father":171},{"mother":153,"father":227}]}},{"mother":{"packet":"lace"},"father":{"packet":"shell"},"pod":{"tosses":[{"mother":179,"father":133},{"mother":146,"father":100},{"mother":178,"father":36},{"mother":18,"father":97},{"mother":221,"father":141},{"mother":238,"father":245},{"mother":238,"father":171},{"mother":153,"father":227}]}},{"mother":{"packet":"moon"},"father":{"packet":"shell"},"pod":{"tosses":[{"mother":209,"father":174},{"mother":212,"father":86},{"mother":52,"father":163},{"mother":200,"father":110},{"mother":54,"father":165},{"mother":229,"father":51},{"mother":213,"father":120},{"mother":128,"father":95}]}},{"mother":{"kept":28},"father":{"kept":28},"pod":{"tosses":[{"mother":35,"father":1},{"mother":50,"father":162},{"mother":97,"father":187},{"mother":137,"father":246},{"mother":72,"father":197},{"mother":64,"father":12},{"mother":145,"father":1},{"mother":27,"father":125}]}},{"mother":{"kept":29},"father":{"kept":29},"pod":{"tosses":[{"mother":176,"father":157},{"mother":70,"father":172},{"mother":166,"father":222},{"mother":6,"father":238},{"mother":187,"father":100},{"mother":206,"father":48},{"mother":221,"father":101},{"mother":99,"father":231}]}},{"mother":{"kept":30},"father":{"kept":30},"pod":{"tosses":[{"mother":98,"father":166},{"mother":18,"father":103},{"mother":182,"father":90},{"mother":144,"father":79},{"mother":86,"father":130},{"mother":225,"father":65},{"mother":210,"father":251},{"mother":119,"father":15}]}},{"mother":{"kept":31},"father":{"kept":31},"pod":{"tosses":[{"mother":245,"father":137},{"mother":184,"father":197},{"mother":44,"father":25},{"mother":12,"father":234},{"mother":119,"father":242},{"mother":10,"father":0},{"mother":139,"father":88},{"mother":101,"father":26}]}},{"mother":{"kept":32},"father":{"kept":32},"pod":{"tosses":[{"mother":172,"father":65},{"mother":122,"father":231},{"mother":186,"father":145},{"mother":140,"father":163},{"mother":50,"father":244},{"mother":196,"father":184},{"mother":247,"father":20},{"mother":44,"father":25}]}},{"mother":{"kept":33},"father":{"kept":33},"pod":{"tosses":[{"mother":47,"father":81},{"mother":12,"father":210},{"mother":206,"father":162},{"mother":9,"father":242},{"mother":181,"father":79},{"mother":99,"father":235},{"mother":63,"father":105},{"mother":234,"father":95}]}},{"mother":{"kept":34},"father":{"kept":34},"pod":{"tosses":[{"mother":84,"father":198},{"mother":137,"father":6},{"mother":60,"father":216},{"mother":49,"father":24},{"mother":5,"father":209},{"mother":47,"father":103},{"mother":207,"father":219},{"mother":228,"father":28}]}},{"mother":{"kept":35},"father":{"kept":35},"pod":{"tosses":[{"mother":129,"father":121},{"mother":11,"father":134},{"mother":251,"father":104},{"mother":43,"father":196},{"mother":145,"father":248},{"mother":3,"father":217},{"mother":94,"father":117},{"mother":239,"father":75}]}},{"mother":{"packet":"shell"},"father":{"packet":"frost"},"pod":{"tosses":[{"mother":249,"father":22},{"mother":247,"father":83},{"mother":13,"father":65},{"mother":229,"father":9},{"mother":63,"father":152},{"mother":213,"father":122},{"mother":161,"father":190},{"mother":244,"father":80}]}},{"mother":{"kept":36},"father":{"kept":36},"pod":{"tosses":[{"mother":75,"father":29},{"mother":137,"father":165},{"mother":237,"father":163},{"mother":43,"father":151},{"mother":35,"father":119},{"mother":168,"father":138},{"mother":97,"father":102},{"mother":229,"father":20}]}},{"mother":{"kept":37},"father":{"kept":37},"pod":{"tosses":[{"mother":98,"father":102},{"mother":232,"father":35},{"mother":152,"father":62},{"mother":16,"father":170},{"mother":205,"father":209},{"mother":8,"father":21},{"mother":2,"father":196},{"mother":154,"father":160}]}},{"mother":{"kept":38},"father":{"kept":38},"pod":{"tosses":[{"mother":134,"father":166},{"mother":109,"father":236},{"mother":88,"father":148},{"mother":246,"father":44},{"mother":207,"father":160},{"mother":176,"father":45},{"mother":209,"father":127},{"mother":238,"father":233}]}},{"mother":{"kept":39},"father":{"kept":39},"pod":{"tosses":[{"mother":63,"father":224},{"mother":200,"father":180},{"mother":5,"father":235},{"mother":39,"father":26},{"mother":221,"father":11},{"mother":13,"father":238},{"mother":38,"father":110},{"mother":14,"father":50}]}},{"mother":{"kept":40},"father":{"kept":40},"pod":{"tosses":[{"mother":120,"father":190},{"mother":71,"father":152},{"mother":203,"father":45},{"mother":242,"father":33},{"mother":97,"father":4},{"mother":165,"father":156},{"mother":7,"father":36},{"mother":102,"father":39}]}},{"mother":{"kept":41},"father":{"kept":41},"pod":{"tosses":[{"mother":175,"father":91},{"mother":17,"father":113},{"mother":209,"father":247},{"mother":149,"father":165},{"mother":99,"father":63},{"mother":28,"father":163},{"mother":182,"father":177},{"mother":204,"father":22}]}},{"mother":{"kept":42},"father":{"kept":42},"pod":{"tosses":[{"mother":122,"father":152},{"mother":35,"father":48},{"mother":62,"father":64},{"mother":191,"father":202},{"mother":192,"father":156},{"mother":121,"father":140},{"mother":107,"father":68},{"mother":54,"father":244}]}},{"mother":{"kept":43},"father":{"kept":43},"pod":{"tosses":[{"mother":251,"father":130},{"mother":198,"father":68},{"mother":144,"father":153},{"mother":227,"father":14},{"mother":216,"father":108},{"mother":250,"father":158},{"mother":227,"father":72},{"mother":197,"father":0}]}},{"mother":{"kept":44},"father":{"kept":44},"pod":{"tosses":[{"mother":76,"father":232},{"mother":121,"father":194},{"mother":11,"father":35},{"mother":241,"father":199},{"mother":172,"father":92},{"mother":222,"father":84},{"mother":216,"father":253},{"mother":63,"father":110}]}},{"mother":{"kept":45},"father":{"kept":45},"pod":{"tosses":[{"mother":165,"father":212},{"mother":193,"father":177},{"mother":4,"father":228},{"mother":104,"father":86},{"mother":16,"father":178},{"mother":98,"father":154},{"mother":219,"father":166},{"mother":46,"father":76}]}},{"mother":{"packet":"frost"},"father":{"packet":"moon"},"pod":{"tosses":[{"mother":13,"father":210},{"mother":65,"father":177},{"mother":59,"father":107},{"mother":39,"father":111},{"mother":133,"father":131},{"mother":61,"father":17},{"mother":14,"father":78},{"mother":199,"father":205}]}},{"mother":{"kept":46},"father":{"kept":46},"pod":{"tosses":[{"mother":146,"father":233},{"mother":209,"father":171},{"mother":148,"father":230},{"mother":250,"father":3},{"mother":131,"father":109},{"mother":125,"father":187},{"mother":242,"father":206},{"mother":9,"father":79}]}},{"mother":{"kept":47},"father":{"kept":47},"pod":{"tosses":[{"mother":142,"father":124},{"mother":201,"father":226},{"mother":213,"father":51},{"mother":31,"father":248},{"mother":111,"father":159},{"mother":23,"father":129},{"mother":208,"father":137},{"mother":220,"father":95}]}},{"mother":{"kept":48},"father":{"kept":48},"pod":{"tosses":[{"mother":140,"father":220},{"mother":51,"father":51},{"mother":191,"father":161},{"mother":209,"father":247},{"mother":12,"father":91},{"mother":105,"father":154},{"mother":69,"father":83},{"mother":127,"father":223}]}},{"mother":{"kept":49},"father":{"kept":49},"pod":{"tosses":[{"mother":173,"father":214},{"mother":56,"father":64},{"mother":99,"father":193},{"mother":182,"father":239},{"mother":210,"father":119},{"mother":76,"father":88},{"mother":179,"father":12},{"mother":132,"father":5}]}},{"mother":{"kept":50},"father":{"kept":50},"pod":{"tosses":[{"mother":255,"father":15},{"mother":137,"father":246},{"mother":66,"father":0},{"mother":74,"father":31},{"mother":223,"father":111},{"mother":12,"father":53},{"mother":163,"father":162},{"mother":158,"father":249}]}},{"mother":{"kept":51},"father":{"kept":51},"pod":{"tosses":[{"mother":101,"father":234},{"mother":158,"father":150},{"mother":169,"father":222},{"mother":129,"father":223},{"mother":143,"father":24},{"mother":101,"father":230},{"mother":93,"father":47},{"mother":136,"father":154}]}}],"tipped_out":[]}
