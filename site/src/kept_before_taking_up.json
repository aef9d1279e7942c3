{"world":{"now":4160,"railway":{"sections":[{"track":{"gauge":"narrow"}},{"track":{"gauge":"narrow"}},{"track":{"gauge":"narrow"}},{"track":{"gauge":"narrow"}},{"track":{"gauge":"narrow"}},{"track":{"gauge":"narrow"}},{"track":{"gauge":"narrow"}},{"track":{"gauge":"narrow"}},{"track":{"gauge":"standard"}},{"track":{"gauge":"standard"}},{"track":{"gauge":"standard"}},{"track":{"gauge":"standard"}},{"track":{"gauge":"standard"}},{"track":{"gauge":"standard","third_rail":"broad"}},{"track":{"gauge":"standard"}},{"track":{"gauge":"standard"}},{"track":{"gauge":"broad"}},{"track":{"gauge":"broad"}},{"track":{"gauge":"broad"}},{"track":{"gauge":"broad"}},{"track":{"gauge":"broad"}},{"track":{"gauge":"broad"}},{"track":{"gauge":"broad"}},{"track":{"gauge":"broad"}},{"track":{"gauge":"broad"}},{"track":{"gauge":"broad"}}],"sheds":[false,false,false,false,false,false,false,false,false,false,false,false,false,false,false,false,false],"trains":[{"wheels":"narrow","town":"wendle","run":{"line":"tarnwick_wendle","ticks":17}},{"wheels":"narrow","town":"greyscar"},{"wheels":"narrow","town":"wendle","run":{"line":"tarnwick_wendle","ticks":79}},{"wheels":"narrow","town":"greyscar"},{"wheels":"narrow","town":"greyscar","run":{"line":"highfell_greyscar","ticks":68}},{"wheels":"narrow","town":"tarnwick","run":{"line":"tarnwick_greyscar","ticks":72}},{"wheels":"narrow","town":"greyscar"},{"wheels":"narrow","town":"threeways","run":{"line":"greyscar_threeways","ticks":17}},{"wheels":"standard","town":"threeways","run":{"line":"threeways_aldmoor","ticks":6}},{"wheels":"standard","town":"saltby","run":{"line":"saltby_eastport","ticks":82}},{"wheels":"standard","town":"eastport","run":{"line":"aldmoor_eastport","ticks":13}},{"wheels":"standard","town":"saltby"},{"wheels":"standard","town":"aldmoor"},{"wheels":"standard","town":"saltby","run":{"line":"northgate_saltby","ticks":11}},{"wheels":"standard","town":"marlow","run":{"line":"aldmoor_marlow","ticks":50}},{"wheels":"standard","town":"saltby"},{"wheels":"broad","town":"barleigh"},{"wheels":"broad","town":"pippin"},{"wheels":"broad","town":"barleigh"},{"wheels":"broad","town":"port_regent","run":{"line":"port_regent_pippin","ticks":18}},{"wheels":"broad","town":"barleigh"},{"wheels":"broad","town":"port_regent","run":{"line":"westhaven_port_regent","ticks":68}},{"wheels":"broad","town":"port_regent","run":{"line":"barleigh_port_regent","ticks":17}},{"wheels":"broad","town":"threeways","run":{"line":"threeways_barleigh","ticks":11}},{"wheels":"broad","town":"pippin"},{"wheels":"broad","town":"marlow","run":{"line":"barleigh_marlow","ticks":24}}]},"cargo":{"holds":[[{"heap":{"town":"highfell","gauge":"narrow"}},[]],[{"heap":{"town":"tarnwick","gauge":"narrow"}},[]],[{"heap":{"town":"greyscar","gauge":"narrow"}},[]],[{"heap":{"town":"northgate","gauge":"narrow"}},[{"id":723,"from":"skarn","to":"eastport","shipped_at":3127},{"id":724,"from":"skarn","to":"eastport","shipped_at":3127},{"id":725,"from":"skarn","to":"eastport","shipped_at":3127},{"id":834,"from":"greyscar","to":"saltby","shipped_at":3479},{"id":835,"from":"greyscar","to":"saltby","shipped_at":3479},{"id":836,"from":"greyscar","to":"saltby","shipped_at":3479},{"id":906,"from":"highfell","to":"eastport","shipped_at":3748},{"id":907,"from":"highfell","to":"eastport","shipped_at":3748},{"id":908,"from":"highfell","to":"eastport","shipped_at":3748},{"id":921,"from":"highfell","to":"marlow","shipped_at":3770},{"id":922,"from":"highfell","to":"marlow","shipped_at":3770},{"id":923,"from":"highfell","to":"marlow","shipped_at":3770},{"id":648,"from":"kingsferry","to":"highfell","shipped_at":2821},{"id":649,"from":"kingsferry","to":"highfell","shipped_at":2821},{"id":650,"from":"kingsferry","to":"highfell","shipped_at":2821}]],[{"heap":{"town":"threeways","gauge":"narrow"}},[{"id":675,"from":"greyscar","to":"pippin","shipped_at":2959},{"id":676,"from":"greyscar","to":"pippin","shipped_at":2959},{"id":677,"from":"greyscar","to":"pippin","shipped_at":2959},{"id":690,"from":"tarnwick","to":"eastport","shipped_at":3029},{"id":691,"from":"tarnwick","to":"eastport","shipped_at":3029},{"id":692,"from":"tarnwick","to":"eastport","shipped_at":3029},{"id":735,"from":"tarnwick","to":"aldmoor","shipped_at":3169},{"id":736,"from":"tarnwick","to":"aldmoor","shipped_at":3169},{"id":737,"from":"tarnwick","to":"aldmoor","shipped_at":3169},{"id":795,"from":"greyscar","to":"port_regent","shipped_at":3304},{"id":796,"from":"greyscar","to":"port_regent","shipped_at":3304},{"id":797,"from":"greyscar","to":"port_regent","shipped_at":3304},{"id":807,"from":"greyscar","to":"marlow","shipped_at":3363},{"id":808,"from":"greyscar","to":"marlow","shipped_at":3363},{"id":809,"from":"greyscar","to":"marlow","shipped_at":3363},{"id":819,"from":"greyscar","to":"aldmoor","shipped_at":3384},{"id":820,"from":"greyscar","to":"aldmoor","shipped_at":3384},{"id":821,"from":"greyscar","to":"aldmoor","shipped_at":3384},{"id":822,"from":"greyscar","to":"eastport","shipped_at":3403},{"id":823,"from":"greyscar","to":"eastport","shipped_at":3403},{"id":824,"from":"greyscar","to":"eastport","shipped_at":3403},{"id":849,"from":"greyscar","to":"port_regent","shipped_at":3507},{"id":850,"from":"greyscar","to":"port_regent","shipped_at":3507},{"id":851,"from":"greyscar","to":"port_regent","shipped_at":3507},{"id":867,"from":"greyscar","to":"kingsferry","shipped_at":3601},{"id":868,"from":"greyscar","to":"kingsferry","shipped_at":3601},{"id":869,"from":"greyscar","to":"kingsferry","shipped_at":3601},{"id":873,"from":"greyscar","to":"aldmoor","shipped_at":3617},{"id":874,"from":"greyscar","to":"aldmoor","shipped_at":3617},{"id":875,"from":"greyscar","to":"aldmoor","shipped_at":3617},{"id":864,"from":"highfell","to":"port_regent","shipped_at":3589},{"id":865,"from":"highfell","to":"port_regent","shipped_at":3589},{"id":866,"from":"highfell","to":"port_regent","shipped_at":3589},{"id":612,"from":"pippin","to":"highfell","shipped_at":2723},{"id":613,"from":"pippin","to":"highfell","shipped_at":2723},{"id":614,"from":"pippin","to":"highfell","shipped_at":2723}]],[{"heap":{"town":"wendle","gauge":"narrow"}},[{"id":618,"from":"tarnwick","to":"port_regent","shipped_at":2730},{"id":619,"from":"tarnwick","to":"port_regent","shipped_at":2730},{"id":620,"from":"tarnwick","to":"port_regent","shipped_at":2730},{"id":666,"from":"greyscar","to":"westhaven","shipped_at":2928},{"id":667,"from":"greyscar","to":"westhaven","shipped_at":2928},{"id":668,"from":"greyscar","to":"westhaven","shipped_at":2928},{"id":750,"from":"greyscar","to":"westhaven","shipped_at":3201},{"id":751,"from":"greyscar","to":"westhaven","shipped_at":3201},{"id":752,"from":"greyscar","to":"westhaven","shipped_at":3201},{"id":816,"from":"tarnwick","to":"marlow","shipped_at":3380},{"id":817,"from":"tarnwick","to":"marlow","shipped_at":3380},{"id":818,"from":"tarnwick","to":"marlow","shipped_at":3380},{"id":549,"from":"westhaven","to":"greyscar","shipped_at":2558},{"id":550,"from":"westhaven","to":"greyscar","shipped_at":2558},{"id":551,"from":"westhaven","to":"greyscar","shipped_at":2558},{"id":564,"from":"pippin","to":"skarn","shipped_at":2605},{"id":565,"from":"pippin","to":"skarn","shipped_at":2605},{"id":566,"from":"pippin","to":"skarn","shipped_at":2605},{"id":609,"from":"westhaven","to":"highfell","shipped_at":2715}]],[{"heap":{"town":"saltby","gauge":"standard"}},[{"id":891,"from":"saltby","to":"lowmouth","shipped_at":3660},{"id":892,"from":"saltby","to":"lowmouth","shipped_at":3660},{"id":893,"from":"saltby","to":"lowmouth","shipped_at":3660},{"id":948,"from":"saltby","to":"lowmouth","shipped_at":3842},{"id":949,"from":"saltby","to":"lowmouth","shipped_at":3842},{"id":950,"from":"saltby","to":"lowmouth","shipped_at":3842},{"id":981,"from":"saltby","to":"threeways","shipped_at":4010},{"id":982,"from":"saltby","to":"threeways","shipped_at":4010},{"id":983,"from":"saltby","to":"threeways","shipped_at":4010},{"id":999,"from":"saltby","to":"port_regent","shipped_at":4098},{"id":1000,"from":"saltby","to":"port_regent","shipped_at":4098},{"id":1001,"from":"saltby","to":"port_regent","shipped_at":4098}]],[{"heap":{"town":"threeways","gauge":"standard"}},[{"id":660,"from":"kingsferry","to":"tarnwick","shipped_at":2895},{"id":661,"from":"kingsferry","to":"tarnwick","shipped_at":2895},{"id":662,"from":"kingsferry","to":"tarnwick","shipped_at":2895},{"id":837,"from":"eastport","to":"greyscar","shipped_at":3484},{"id":838,"from":"eastport","to":"greyscar","shipped_at":3484},{"id":839,"from":"eastport","to":"greyscar","shipped_at":3484},{"id":642,"from":"greyscar","to":"eastport","shipped_at":2797},{"id":643,"from":"greyscar","to":"eastport","shipped_at":2797},{"id":644,"from":"greyscar","to":"eastport","shipped_at":2797}]],[{"heap":{"town":"aldmoor","gauge":"standard"}},[{"id":954,"from":"eastport","to":"westhaven","shipped_at":3869},{"id":955,"from":"eastport","to":"westhaven","shipped_at":3869},{"id":956,"from":"eastport","to":"westhaven","shipped_at":3869},{"id":975,"from":"eastport","to":"port_regent","shipped_at":3935},{"id":976,"from":"eastport","to":"port_regent","shipped_at":3935},{"id":977,"from":"eastport","to":"port_regent","shipped_at":3935}]],[{"heap":{"town":"eastport","gauge":"standard"}},[{"id":1002,"from":"eastport","to":"barleigh","shipped_at":4101},{"id":1003,"from":"eastport","to":"barleigh","shipped_at":4101},{"id":1004,"from":"eastport","to":"barleigh","shipped_at":4101},{"id":1005,"from":"eastport","to":"kingsferry","shipped_at":4106},{"id":1006,"from":"eastport","to":"kingsferry","shipped_at":4106},{"id":1007,"from":"eastport","to":"kingsferry","shipped_at":4106}]],[{"heap":{"town":"kingsferry","gauge":"standard"}},[]],[{"heap":{"town":"marlow","gauge":"standard"}},[{"id":741,"from":"aldmoor","to":"port_regent","shipped_at":3181},{"id":742,"from":"aldmoor","to":"port_regent","shipped_at":3181},{"id":743,"from":"aldmoor","to":"port_regent","shipped_at":3181},{"id":786,"from":"aldmoor","to":"port_regent","shipped_at":3290},{"id":787,"from":"aldmoor","to":"port_regent","shipped_at":3290},{"id":788,"from":"aldmoor","to":"port_regent","shipped_at":3290},{"id":705,"from":"eastport","to":"barleigh","shipped_at":3059},{"id":706,"from":"eastport","to":"barleigh","shipped_at":3059},{"id":707,"from":"eastport","to":"barleigh","shipped_at":3059},{"id":759,"from":"eastport","to":"port_regent","shipped_at":3228},{"id":760,"from":"eastport","to":"port_regent","shipped_at":3228},{"id":761,"from":"eastport","to":"port_regent","shipped_at":3228},{"id":789,"from":"eastport","to":"port_regent","shipped_at":3292},{"id":790,"from":"eastport","to":"port_regent","shipped_at":3292},{"id":791,"from":"eastport","to":"port_regent","shipped_at":3292},{"id":870,"from":"aldmoor","to":"port_regent","shipped_at":3612},{"id":871,"from":"aldmoor","to":"port_regent","shipped_at":3612},{"id":872,"from":"aldmoor","to":"port_regent","shipped_at":3612},{"id":879,"from":"aldmoor","to":"westhaven","shipped_at":3630},{"id":880,"from":"aldmoor","to":"westhaven","shipped_at":3630},{"id":881,"from":"aldmoor","to":"westhaven","shipped_at":3630},{"id":801,"from":"saltby","to":"pippin","shipped_at":3327},{"id":802,"from":"saltby","to":"pippin","shipped_at":3327},{"id":803,"from":"saltby","to":"pippin","shipped_at":3327},{"id":882,"from":"saltby","to":"barleigh","shipped_at":3644},{"id":883,"from":"saltby","to":"barleigh","shipped_at":3644},{"id":884,"from":"saltby","to":"barleigh","shipped_at":3644}]],[{"heap":{"town":"westhaven","gauge":"broad"}},[{"id":1008,"from":"westhaven","to":"greyscar","shipped_at":4113},{"id":1009,"from":"westhaven","to":"greyscar","shipped_at":4113},{"id":1010,"from":"westhaven","to":"greyscar","shipped_at":4113},{"id":1014,"from":"westhaven","to":"wendle","shipped_at":4140},{"id":1015,"from":"westhaven","to":"wendle","shipped_at":4140},{"id":1016,"from":"westhaven","to":"wendle","shipped_at":4140}]],[{"heap":{"town":"barleigh","gauge":"broad"}},[]],[{"heap":{"town":"port_regent","gauge":"broad"}},[]],[{"heap":{"town":"marlow","gauge":"broad"}},[{"id":714,"from":"pippin","to":"aldmoor","shipped_at":3096},{"id":715,"from":"pippin","to":"aldmoor","shipped_at":3096},{"id":716,"from":"pippin","to":"aldmoor","shipped_at":3096},{"id":855,"from":"pippin","to":"eastport","shipped_at":3516},{"id":856,"from":"pippin","to":"eastport","shipped_at":3516},{"id":857,"from":"pippin","to":"eastport","shipped_at":3516},{"id":825,"from":"barleigh","to":"saltby","shipped_at":3408},{"id":826,"from":"barleigh","to":"saltby","shipped_at":3408},{"id":827,"from":"barleigh","to":"saltby","shipped_at":3408},{"id":783,"from":"westhaven","to":"aldmoor","shipped_at":3284},{"id":784,"from":"westhaven","to":"aldmoor","shipped_at":3284},{"id":785,"from":"westhaven","to":"aldmoor","shipped_at":3284},{"id":617,"from":"saltby","to":"westhaven","shipped_at":2729},{"id":621,"from":"eastport","to":"westhaven","shipped_at":2730},{"id":622,"from":"eastport","to":"westhaven","shipped_at":2730},{"id":623,"from":"eastport","to":"westhaven","shipped_at":2730},{"id":645,"from":"aldmoor","to":"westhaven","shipped_at":2815}]],[{"heap":{"town":"pippin","gauge":"broad"}},[]],[{"heap":{"town":"lowmouth","gauge":"broad"}},[{"id":912,"from":"pippin","to":"kingsferry","shipped_at":3752},{"id":913,"from":"pippin","to":"kingsferry","shipped_at":3752},{"id":914,"from":"pippin","to":"kingsferry","shipped_at":3752}]],[{"train":8},[{"id":813,"from":"kingsferry","to":"tarnwick","shipped_at":3376},{"id":814,"from":"kingsferry","to":"tarnwick","shipped_at":3376},{"id":815,"from":"kingsferry","to":"tarnwick","shipped_at":3376}]],[{"heap":{"town":"skarn","gauge":"narrow"}},[]],[{"train":12},[{"id":942,"from":"threeways","to":"eastport","shipped_at":3811},{"id":943,"from":"threeways","to":"eastport","shipped_at":3811},{"id":944,"from":"threeways","to":"eastport","shipped_at":3811},{"id":606,"from":"tarnwick","to":"eastport","shipped_at":2715},{"id":607,"from":"tarnwick","to":"eastport","shipped_at":2715},{"id":608,"from":"tarnwick","to":"eastport","shipped_at":2715}]],[{"train":1},[]],[{"heap":{"town":"kingsferry","gauge":"broad"}},[{"id":843,"from":"lowmouth","to":"aldmoor","shipped_at":3496},{"id":844,"from":"lowmouth","to":"aldmoor","shipped_at":3496},{"id":845,"from":"lowmouth","to":"aldmoor","shipped_at":3496},{"id":762,"from":"aldmoor","to":"lowmouth","shipped_at":3232},{"id":763,"from":"aldmoor","to":"lowmouth","shipped_at":3232},{"id":969,"from":"kingsferry","to":"westhaven","shipped_at":3920},{"id":970,"from":"kingsferry","to":"westhaven","shipped_at":3920},{"id":971,"from":"kingsferry","to":"westhaven","shipped_at":3920},{"id":764,"from":"aldmoor","to":"lowmouth","shipped_at":3232}]],[{"train":19},[{"id":972,"from":"pippin","to":"port_regent","shipped_at":3929},{"id":973,"from":"pippin","to":"port_regent","shipped_at":3929},{"id":974,"from":"pippin","to":"port_regent","shipped_at":3929},{"id":993,"from":"pippin","to":"port_regent","shipped_at":4084},{"id":994,"from":"pippin","to":"port_regent","shipped_at":4084},{"id":995,"from":"pippin","to":"port_regent","shipped_at":4084}]],[{"heap":{"town":"northgate","gauge":"standard"}},[{"id":780,"from":"saltby","to":"skarn","shipped_at":3273},{"id":781,"from":"saltby","to":"skarn","shipped_at":3273},{"id":782,"from":"saltby","to":"skarn","shipped_at":3273},{"id":876,"from":"saltby","to":"skarn","shipped_at":3625},{"id":877,"from":"saltby","to":"skarn","shipped_at":3625},{"id":878,"from":"saltby","to":"skarn","shipped_at":3625}]],[{"train":24},[{"id":951,"from":"lowmouth","to":"barleigh","shipped_at":3849},{"id":952,"from":"lowmouth","to":"barleigh","shipped_at":3849},{"id":953,"from":"lowmouth","to":"barleigh","shipped_at":3849},{"id":978,"from":"lowmouth","to":"port_regent","shipped_at":4000},{"id":979,"from":"lowmouth","to":"port_regent","shipped_at":4000},{"id":980,"from":"lowmouth","to":"port_regent","shipped_at":4000},{"id":984,"from":"lowmouth","to":"highfell","shipped_at":4034},{"id":985,"from":"lowmouth","to":"highfell","shipped_at":4034},{"id":986,"from":"lowmouth","to":"highfell","shipped_at":4034}]],[{"train":17},[]],[{"train":0},[{"id":1017,"from":"tarnwick","to":"lowmouth","shipped_at":4141},{"id":1018,"from":"tarnwick","to":"lowmouth","shipped_at":4141},{"id":1019,"from":"tarnwick","to":"lowmouth","shipped_at":4141},{"id":1020,"from":"tarnwick","to":"lowmouth","shipped_at":4142},{"id":1021,"from":"tarnwick","to":"lowmouth","shipped_at":4142},{"id":1022,"from":"tarnwick","to":"lowmouth","shipped_at":4142}]],[{"train":15},[{"id":963,"from":"eastport","to":"highfell","shipped_at":3904},{"id":964,"from":"eastport","to":"highfell","shipped_at":3904},{"id":965,"from":"eastport","to":"highfell","shipped_at":3904}]],[{"heap":{"town":"wendle","gauge":"broad"}},[{"id":611,"from":"westhaven","to":"highfell","shipped_at":2715},{"id":804,"from":"barleigh","to":"tarnwick","shipped_at":3349},{"id":805,"from":"barleigh","to":"tarnwick","shipped_at":3349},{"id":806,"from":"barleigh","to":"tarnwick","shipped_at":3349}]],[{"train":25},[{"id":894,"from":"threeways","to":"pippin","shipped_at":3700},{"id":895,"from":"threeways","to":"pippin","shipped_at":3700},{"id":896,"from":"threeways","to":"pippin","shipped_at":3700}]],[{"train":18},[{"id":486,"from":"skarn","to":"port_regent","shipped_at":2305},{"id":487,"from":"skarn","to":"port_regent","shipped_at":2305},{"id":488,"from":"skarn","to":"port_regent","shipped_at":2305},{"id":510,"from":"tarnwick","to":"lowmouth","shipped_at":2370},{"id":511,"from":"tarnwick","to":"lowmouth","shipped_at":2370},{"id":512,"from":"tarnwick","to":"lowmouth","shipped_at":2370}]],[{"train":2},[{"id":927,"from":"skarn","to":"lowmouth","shipped_at":3796},{"id":928,"from":"skarn","to":"lowmouth","shipped_at":3796},{"id":929,"from":"skarn","to":"lowmouth","shipped_at":3796}]],[{"porter":32},[{"id":700,"from":"highfell","to":"kingsferry","shipped_at":3041}]],[{"porter":88},[{"id":681,"from":"saltby","to":"westhaven","shipped_at":2995}]],[{"heap":{"town":"threeways","gauge":"broad"}},[{"id":678,"from":"marlow","to":"greyscar","shipped_at":2977},{"id":679,"from":"marlow","to":"greyscar","shipped_at":2977},{"id":680,"from":"marlow","to":"greyscar","shipped_at":2977},{"id":711,"from":"lowmouth","to":"greyscar","shipped_at":3095},{"id":712,"from":"lowmouth","to":"greyscar","shipped_at":3095},{"id":713,"from":"lowmouth","to":"greyscar","shipped_at":3095},{"id":717,"from":"lowmouth","to":"highfell","shipped_at":3096},{"id":718,"from":"lowmouth","to":"highfell","shipped_at":3096},{"id":719,"from":"lowmouth","to":"highfell","shipped_at":3096},{"id":658,"from":"lowmouth","to":"greyscar","shipped_at":2881},{"id":659,"from":"lowmouth","to":"greyscar","shipped_at":2881},{"id":771,"from":"pippin","to":"highfell","shipped_at":3253},{"id":772,"from":"pippin","to":"highfell","shipped_at":3253},{"id":773,"from":"pippin","to":"highfell","shipped_at":3253},{"id":933,"from":"barleigh","to":"greyscar","shipped_at":3799},{"id":934,"from":"barleigh","to":"greyscar","shipped_at":3799},{"id":935,"from":"barleigh","to":"greyscar","shipped_at":3799},{"id":846,"from":"pippin","to":"highfell","shipped_at":3506},{"id":847,"from":"pippin","to":"highfell","shipped_at":3506},{"id":848,"from":"pippin","to":"highfell","shipped_at":3506},{"id":639,"from":"highfell","to":"lowmouth","shipped_at":2764},{"id":640,"from":"highfell","to":"lowmouth","shipped_at":2764},{"id":641,"from":"highfell","to":"lowmouth","shipped_at":2764}]],[{"train":20},[]],[{"train":3},[]],[{"train":11},[]],[{"porter":33},[{"id":701,"from":"highfell","to":"kingsferry","shipped_at":3041}]],[{"train":10},[{"id":559,"from":"wendle","to":"eastport","shipped_at":2594},{"id":560,"from":"wendle","to":"eastport","shipped_at":2594}]],[{"train":4},[{"id":939,"from":"northgate","to":"greyscar","shipped_at":3807},{"id":940,"from":"northgate","to":"greyscar","shipped_at":3807},{"id":941,"from":"northgate","to":"greyscar","shipped_at":3807},{"id":990,"from":"highfell","to":"barleigh","shipped_at":4078},{"id":991,"from":"highfell","to":"barleigh","shipped_at":4078},{"id":992,"from":"highfell","to":"barleigh","shipped_at":4078}]],[{"porter":48},[{"id":610,"from":"westhaven","to":"highfell","shipped_at":2715}]],[{"train":14},[{"id":588,"from":"highfell","to":"marlow","shipped_at":2684},{"id":918,"from":"saltby","to":"port_regent","shipped_at":3761},{"id":919,"from":"saltby","to":"port_regent","shipped_at":3761},{"id":920,"from":"saltby","to":"port_regent","shipped_at":3761},{"id":936,"from":"eastport","to":"port_regent","shipped_at":3802},{"id":937,"from":"eastport","to":"port_regent","shipped_at":3802},{"id":938,"from":"eastport","to":"port_regent","shipped_at":3802}]],[{"train":6},[]],[{"train":13},[{"id":589,"from":"highfell","to":"marlow","shipped_at":2684},{"id":590,"from":"highfell","to":"marlow","shipped_at":2684},{"id":699,"from":"highfell","to":"kingsferry","shipped_at":3041},{"id":1011,"from":"northgate","to":"lowmouth","shipped_at":4115},{"id":1012,"from":"northgate","to":"lowmouth","shipped_at":4115},{"id":1013,"from":"northgate","to":"lowmouth","shipped_at":4115}]],[{"train":21},[{"id":960,"from":"westhaven","to":"threeways","shipped_at":3885},{"id":961,"from":"westhaven","to":"threeways","shipped_at":3885},{"id":962,"from":"westhaven","to":"threeways","shipped_at":3885},{"id":966,"from":"westhaven","to":"barleigh","shipped_at":3911},{"id":967,"from":"westhaven","to":"barleigh","shipped_at":3911},{"id":968,"from":"westhaven","to":"barleigh","shipped_at":3911},{"id":996,"from":"westhaven","to":"aldmoor","shipped_at":4088},{"id":997,"from":"westhaven","to":"aldmoor","shipped_at":4088},{"id":998,"from":"westhaven","to":"aldmoor","shipped_at":4088}]],[{"train":16},[{"id":903,"from":"lowmouth","to":"skarn","shipped_at":3747},{"id":904,"from":"lowmouth","to":"skarn","shipped_at":3747},{"id":905,"from":"lowmouth","to":"skarn","shipped_at":3747},{"id":957,"from":"pippin","to":"highfell","shipped_at":3871},{"id":958,"from":"pippin","to":"highfell","shipped_at":3871},{"id":959,"from":"pippin","to":"highfell","shipped_at":3871},{"id":615,"from":"saltby","to":"westhaven","shipped_at":2729},{"id":616,"from":"saltby","to":"westhaven","shipped_at":2729}]],[{"porter":40},[{"id":651,"from":"port_regent","to":"northgate","shipped_at":2839}]],[{"train":7},[]],[{"train":5},[{"id":945,"from":"greyscar","to":"tarnwick","shipped_at":3814},{"id":946,"from":"greyscar","to":"tarnwick","shipped_at":3814},{"id":947,"from":"greyscar","to":"tarnwick","shipped_at":3814}]],[{"porter":34},[]],[{"train":22},[{"id":561,"from":"eastport","to":"westhaven","shipped_at":2596},{"id":562,"from":"eastport","to":"westhaven","shipped_at":2596},{"id":563,"from":"eastport","to":"westhaven","shipped_at":2596},{"id":924,"from":"threeways","to":"port_regent","shipped_at":3775},{"id":925,"from":"threeways","to":"port_regent","shipped_at":3775},{"id":926,"from":"threeways","to":"port_regent","shipped_at":3775}]],[{"porter":41},[{"id":657,"from":"lowmouth","to":"greyscar","shipped_at":2881}]],[{"porter":42},[]],[{"train":9},[{"id":915,"from":"kingsferry","to":"saltby","shipped_at":3757},{"id":916,"from":"kingsferry","to":"saltby","shipped_at":3757},{"id":917,"from":"kingsferry","to":"saltby","shipped_at":3757},{"id":987,"from":"eastport","to":"skarn","shipped_at":4056},{"id":988,"from":"eastport","to":"skarn","shipped_at":4056},{"id":989,"from":"eastport","to":"skarn","shipped_at":4056}]],[{"porter":80},[]],[{"porter":49},[]],[{"porter":89},[{"id":646,"from":"aldmoor","to":"westhaven","shipped_at":2815}]],[{"train":23},[{"id":900,"from":"pippin","to":"threeways","shipped_at":3734},{"id":901,"from":"pippin","to":"threeways","shipped_at":3734},{"id":902,"from":"pippin","to":"threeways","shipped_at":3734}]],[{"porter":50},[]],[{"porter":43},[]],[{"porter":90},[{"id":647,"from":"aldmoor","to":"westhaven","shipped_at":2815}]],[{"porter":91},[{"id":683,"from":"saltby","to":"westhaven","shipped_at":2995}]],[{"porter":44},[]],[{"porter":51},[]],[{"porter":92},[{"id":682,"from":"saltby","to":"westhaven","shipped_at":2995}]],[{"porter":45},[{"id":652,"from":"port_regent","to":"northgate","shipped_at":2839}]],[{"porter":46},[{"id":653,"from":"port_regent","to":"northgate","shipped_at":2839}]]],"shipped":1023,"delivered":712},"traffic":{"drivers":[{"wait":8,"stood":24,"is_rescuing":false},{"wait":1,"stood":103,"fetching":{"town":"northgate","gauge":"narrow"},"is_rescuing":false},{"wait":8,"stood":8,"is_rescuing":false},{"wait":1,"stood":71,"is_rescuing":false},{"wait":8,"stood":8,"is_rescuing":false},{"wait":8,"stood":64,"is_rescuing":false},{"wait":5,"stood":147,"is_rescuing":false},{"wait":8,"stood":56,"fetching":{"town":"threeways","gauge":"narrow"},"is_rescuing":false},{"wait":8,"stood":8,"is_rescuing":false},{"wait":8,"stood":32,"is_rescuing":false},{"wait":8,"stood":40,"is_rescuing":false},{"wait":8,"stood":16,"is_rescuing":false},{"wait":8,"stood":16,"is_rescuing":false},{"wait":8,"stood":8,"is_rescuing":false},{"wait":8,"stood":72,"is_rescuing":false},{"wait":5,"stood":3,"is_rescuing":false},{"wait":8,"stood":24,"is_rescuing":false},{"wait":1,"stood":23,"fetching":{"town":"westhaven","gauge":"broad"},"is_rescuing":false},{"wait":3,"stood":37,"is_rescuing":false},{"wait":8,"stood":32,"is_rescuing":false},{"wait":6,"stood":10,"fetching":{"town":"lowmouth","gauge":"broad"},"is_rescuing":false},{"wait":8,"stood":8,"is_rescuing":false},{"wait":8,"stood":96,"is_rescuing":false},{"wait":8,"stood":8,"is_rescuing":false},{"wait":8,"stood":0,"is_rescuing":false},{"wait":8,"stood":48,"is_rescuing":false}]},"porters":{"errands":[null,null,null,null,null,null,null,null,null,null,null,null,null,null,null,null,null,null,null,null,null,null,null,null,null,null,null,null,null,null,null,null,{"town":"northgate","from":"narrow","to":"standard","ticks":65},{"town":"northgate","from":"narrow","to":"standard","ticks":5},null,null,null,null,null,null,{"town":"threeways","from":"broad","to":"standard","ticks":65},{"town":"threeways","from":"broad","to":"narrow","ticks":5},{"town":"threeways","from":"narrow","to":"standard","ticks":95},{"town":"threeways","from":"narrow","to":"standard","ticks":110},{"town":"threeways","from":"narrow","to":"standard","ticks":80},{"town":"threeways","from":"broad","to":"standard","ticks":50},{"town":"threeways","from":"broad","to":"standard","ticks":35},null,{"town":"wendle","from":"broad","to":"narrow","ticks":35},{"town":"wendle","from":"broad","to":"narrow","ticks":110},null,null,null,null,null,null,null,null,null,null,null,null,null,null,null,null,null,null,null,null,null,null,null,null,null,null,null,null,null,null,null,null,null,null,null,null,null,null,{"town":"marlow","from":"standard","to":"broad","ticks":35},{"town":"marlow","from":"standard","to":"broad","ticks":65},{"town":"marlow","from":"standard","to":"broad","ticks":50},{"town":"marlow","from":"standard","to":"broad","ticks":5},{"town":"marlow","from":"standard","to":"broad","ticks":20},null,null,null,null,null,null,null,null,null,null,null,null,null,null,null,null,null,null,null,null,null,null,null,null,null,null,null,null,null,null,null,null,null,null,null,null,null,null,null,null,null,null,null]},"treasury":{"pounds":457},"news":[{"tick":3840,"event":{"begun":{"third_rail":["eastport_kingsferry","broad"]}}},{"tick":3981,"event":{"finished":{"third_rail":["eastport_kingsferry","broad"]}}}],"monthly_backlogs":[0,0,15,21,40,51,60,65,65,65,71,69,67,85,77,86,90,90,91,100,116,132,128,148,155,132],"journeys":{"this_month":{"crates":0,"ticks":0},"whole_months":[{"crates":32,"ticks":25501},{"crates":20,"ticks":18452},{"crates":34,"ticks":37799},{"crates":19,"ticks":25846},{"crates":38,"ticks":24932},{"crates":36,"ticks":36723},{"crates":40,"ticks":31898},{"crates":30,"ticks":38107},{"crates":63,"ticks":55779},{"crates":27,"ticks":26134},{"crates":43,"ticks":46700},{"crates":34,"ticks":35503}]},"trade":{"rng":[14819002951915881010,13581034722953736935,480637494857860579,6359495495577920642],"unpaid":[9,21,24,39,6,9,2,33,18,39,15,3,24,9,3,33,24]}},"between":0,"learned":["third_rail"]}