{"breaks":["third","first","third","second","first","third"],"kept":[{"seedling":{"cross":0,"pot":2},"genome":{"from_mother":91,"from_father":253},"is_on_shelf":false},{"seedling":{"cross":1,"pot":5},"genome":{"from_mother":91,"from_father":158},"is_on_shelf":true}],"crosses":[{"mother":{"packet":"vega"},"father":{"packet":"frost"},"pod":{"tosses":[{"mother":179,"father":133},{"mother":146,"father":100},{"mother":178,"father":36},{"mother":18,"father":97},{"mother":221,"father":141},{"mother":238,"father":245},{"mother":238,"father":171},{"mother":153,"father":227}]}},{"mother":{"kept":0},"father":{"packet":"lace"},"pod":{"tosses":[{"mother":26,"father":185},{"mother":47,"father":191},{"mother":175,"father":60},{"mother":165,"father":56},{"mother":155,"father":191},{"mother":190,"father":90},{"mother":174,"father":245},{"mother":255,"father":26}]}}],"sowing":{"cross":{"mother":{"kept":1},"father":{"kept":1},"pod":{"tosses":[{"mother":176,"father":163},{"mother":55,"father":136},{"mother":108,"father":102},{"mother":53,"father":183},{"mother":241,"father":49},{"mother":236,"father":174},{"mother":165,"father":193},{"mother":175,"father":28}]}},"tray":{"pots":["blooming","sprouted","sown","sown","sown","sown","sown","sown","sown","sown","sown","sown","sown","sown","sown","sown"]}}}
