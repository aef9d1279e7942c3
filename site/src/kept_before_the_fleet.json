{"world":{"now":3840,"railway":{"sections":[{"track":{"gauge":"narrow"}},{"track":{"gauge":"narrow"}},{"track":{"gauge":"narrow"}},{"track":{"gauge":"narrow"}},{"track":{"gauge":"narrow"}},{"track":{"gauge":"narrow"}},{"track":{"gauge":"narrow"}},{"track":{"gauge":"narrow"}},{"track":{"gauge":"standard"}},{"track":{"gauge":"standard"}},{"track":{"gauge":"standard"}},{"track":{"gauge":"standard"}},{"track":{"gauge":"standard"}},{"track":{"gauge":"standard"}},{"track":{"gauge":"standard"}},{"track":{"gauge":"standard"}},{"track":{"gauge":"broad"}},{"track":{"gauge":"broad"}},{"track":{"gauge":"broad"}},{"track":{"gauge":"broad"}},{"track":{"gauge":"broad"}},{"track":{"gauge":"broad"}},{"track":{"gauge":"broad"}},{"track":{"gauge":"broad"}},{"track":{"gauge":"broad"}},{"track":{"gauge":"broad"}}],"sheds":[false,false,false,false,false,true,false,false,false,false,false,false,false,false,false,false,false],"trains":[{"wheels":"narrow","town":"highfell","run":{"line":"highfell_northgate","ticks":62}},{"wheels":"narrow","town":"threeways","run":{"line":"greyscar_threeways","ticks":77}},{"wheels":"narrow","town":"tarnwick","run":{"line":"tarnwick_greyscar","ticks":80}},{"wheels":"narrow","town":"threeways","run":{"line":"greyscar_threeways","ticks":45}},{"wheels":"narrow","town":"highfell","run":{"line":"skarn_highfell","ticks":90}},{"wheels":"narrow","town":"threeways","run":{"line":"greyscar_threeways","ticks":110}},{"wheels":"narrow","town":"tarnwick","run":{"line":"tarnwick_greyscar","ticks":37}},{"wheels":"narrow","town":"wendle","run":{"line":"greyscar_wendle","ticks":106}},{"wheels":"standard","town":"aldmoor","run":{"line":"aldmoor_marlow","ticks":57}},{"wheels":"standard","town":"kingsferry","run":{"line":"eastport_kingsferry","ticks":6}},{"wheels":"standard","town":"aldmoor"},{"wheels":"standard","town":"aldmoor","run":{"line":"aldmoor_eastport","ticks":32}},{"wheels":"standard","town":"threeways","run":{"line":"northgate_threeways","ticks":9}},{"wheels":"standard","town":"aldmoor"},{"wheels":"standard","town":"saltby","run":{"line":"northgate_saltby","ticks":13}},{"wheels":"standard","town":"aldmoor","run":{"line":"threeways_aldmoor","ticks":48}},{"wheels":"broad","town":"pippin","run":{"line":"pippin_lowmouth","ticks":47}},{"wheels":"broad","town":"pippin"},{"wheels":"broad","town":"wendle","run":{"line":"wendle_westhaven","ticks":4}},{"wheels":"broad","town":"port_regent","run":{"line":"westhaven_port_regent","ticks":47}},{"wheels":"broad","town":"barleigh","run":{"line":"barleigh_port_regent","ticks":63}},{"wheels":"broad","town":"barleigh","run":{"line":"barleigh_marlow","ticks":85}},{"wheels":"broad","town":"marlow","run":{"line":"marlow_pippin","ticks":9}},{"wheels":"broad","town":"barleigh","run":{"line":"barleigh_marlow","ticks":59}},{"wheels":"broad","town":"pippin","run":{"line":"port_regent_pippin","ticks":93}},{"wheels":"broad","town":"barleigh"}]},"cargo":{"holds":[[{"heap":{"town":"highfell","gauge":"narrow"}},[{"id":906,"from":"highfell","to":"eastport"},{"id":907,"from":"highfell","to":"eastport"},{"id":908,"from":"highfell","to":"eastport"},{"id":921,"from":"highfell","to":"marlow"},{"id":922,"from":"highfell","to":"marlow"},{"id":923,"from":"highfell","to":"marlow"}]],[{"heap":{"town":"tarnwick","gauge":"narrow"}},[]],[{"heap":{"town":"greyscar","gauge":"narrow"}},[{"id":945,"from":"greyscar","to":"tarnwick"},{"id":946,"from":"greyscar","to":"tarnwick"},{"id":947,"from":"greyscar","to":"tarnwick"}]],[{"heap":{"town":"northgate","gauge":"narrow"}},[{"id":590,"from":"highfell","to":"marlow"},{"id":699,"from":"highfell","to":"kingsferry"},{"id":700,"from":"highfell","to":"kingsferry"},{"id":701,"from":"highfell","to":"kingsferry"},{"id":723,"from":"skarn","to":"eastport"},{"id":724,"from":"skarn","to":"eastport"},{"id":725,"from":"skarn","to":"eastport"},{"id":834,"from":"greyscar","to":"saltby"},{"id":835,"from":"greyscar","to":"saltby"},{"id":836,"from":"greyscar","to":"saltby"},{"id":939,"from":"northgate","to":"greyscar"},{"id":940,"from":"northgate","to":"greyscar"},{"id":941,"from":"northgate","to":"greyscar"}]],[{"heap":{"town":"threeways","gauge":"narrow"}},[{"id":642,"from":"greyscar","to":"eastport"},{"id":643,"from":"greyscar","to":"eastport"},{"id":644,"from":"greyscar","to":"eastport"},{"id":639,"from":"highfell","to":"lowmouth"},{"id":640,"from":"highfell","to":"lowmouth"},{"id":641,"from":"highfell","to":"lowmouth"},{"id":675,"from":"greyscar","to":"pippin"},{"id":676,"from":"greyscar","to":"pippin"},{"id":677,"from":"greyscar","to":"pippin"},{"id":606,"from":"tarnwick","to":"eastport"},{"id":607,"from":"tarnwick","to":"eastport"},{"id":608,"from":"tarnwick","to":"eastport"},{"id":690,"from":"tarnwick","to":"eastport"},{"id":691,"from":"tarnwick","to":"eastport"},{"id":692,"from":"tarnwick","to":"eastport"},{"id":735,"from":"tarnwick","to":"aldmoor"},{"id":736,"from":"tarnwick","to":"aldmoor"},{"id":737,"from":"tarnwick","to":"aldmoor"},{"id":795,"from":"greyscar","to":"port_regent"},{"id":796,"from":"greyscar","to":"port_regent"},{"id":797,"from":"greyscar","to":"port_regent"},{"id":807,"from":"greyscar","to":"marlow"},{"id":808,"from":"greyscar","to":"marlow"},{"id":809,"from":"greyscar","to":"marlow"},{"id":819,"from":"greyscar","to":"aldmoor"},{"id":820,"from":"greyscar","to":"aldmoor"},{"id":821,"from":"greyscar","to":"aldmoor"},{"id":822,"from":"greyscar","to":"eastport"},{"id":823,"from":"greyscar","to":"eastport"},{"id":824,"from":"greyscar","to":"eastport"},{"id":555,"from":"kingsferry","to":"greyscar"},{"id":556,"from":"kingsferry","to":"greyscar"},{"id":557,"from":"kingsferry","to":"greyscar"}]],[{"heap":{"town":"wendle","gauge":"narrow"}},[{"id":618,"from":"tarnwick","to":"port_regent"},{"id":619,"from":"tarnwick","to":"port_regent"},{"id":620,"from":"tarnwick","to":"port_regent"},{"id":666,"from":"greyscar","to":"westhaven"},{"id":667,"from":"greyscar","to":"westhaven"},{"id":668,"from":"greyscar","to":"westhaven"},{"id":750,"from":"greyscar","to":"westhaven"},{"id":751,"from":"greyscar","to":"westhaven"},{"id":752,"from":"greyscar","to":"westhaven"},{"id":816,"from":"tarnwick","to":"marlow"},{"id":817,"from":"tarnwick","to":"marlow"},{"id":818,"from":"tarnwick","to":"marlow"},{"id":495,"from":"lowmouth","to":"tarnwick"},{"id":496,"from":"lowmouth","to":"tarnwick"},{"id":497,"from":"lowmouth","to":"tarnwick"},{"id":549,"from":"westhaven","to":"greyscar"}]],[{"heap":{"town":"saltby","gauge":"standard"}},[{"id":891,"from":"saltby","to":"lowmouth"},{"id":892,"from":"saltby","to":"lowmouth"},{"id":893,"from":"saltby","to":"lowmouth"},{"id":918,"from":"saltby","to":"port_regent"},{"id":919,"from":"saltby","to":"port_regent"},{"id":920,"from":"saltby","to":"port_regent"}]],[{"heap":{"town":"threeways","gauge":"standard"}},[{"id":601,"from":"kingsferry","to":"greyscar"},{"id":602,"from":"kingsferry","to":"greyscar"},{"id":660,"from":"kingsferry","to":"tarnwick"},{"id":661,"from":"kingsferry","to":"tarnwick"},{"id":662,"from":"kingsferry","to":"tarnwick"},{"id":837,"from":"eastport","to":"greyscar"},{"id":838,"from":"eastport","to":"greyscar"},{"id":839,"from":"eastport","to":"greyscar"},{"id":942,"from":"threeways","to":"eastport"},{"id":943,"from":"threeways","to":"eastport"},{"id":944,"from":"threeways","to":"eastport"}]],[{"heap":{"town":"aldmoor","gauge":"standard"}},[]],[{"heap":{"town":"eastport","gauge":"standard"}},[]],[{"heap":{"town":"kingsferry","gauge":"standard"}},[{"id":764,"from":"aldmoor","to":"lowmouth"},{"id":915,"from":"kingsferry","to":"saltby"},{"id":916,"from":"kingsferry","to":"saltby"},{"id":917,"from":"kingsferry","to":"saltby"}]],[{"heap":{"town":"marlow","gauge":"standard"}},[{"id":615,"from":"saltby","to":"westhaven"},{"id":616,"from":"saltby","to":"westhaven"},{"id":617,"from":"saltby","to":"westhaven"},{"id":645,"from":"aldmoor","to":"westhaven"},{"id":646,"from":"aldmoor","to":"westhaven"},{"id":647,"from":"aldmoor","to":"westhaven"},{"id":582,"from":"eastport","to":"barleigh"},{"id":583,"from":"eastport","to":"barleigh"},{"id":584,"from":"eastport","to":"barleigh"},{"id":621,"from":"eastport","to":"westhaven"},{"id":622,"from":"eastport","to":"westhaven"},{"id":623,"from":"eastport","to":"westhaven"},{"id":681,"from":"saltby","to":"westhaven"},{"id":682,"from":"saltby","to":"westhaven"},{"id":683,"from":"saltby","to":"westhaven"},{"id":741,"from":"aldmoor","to":"port_regent"},{"id":742,"from":"aldmoor","to":"port_regent"},{"id":743,"from":"aldmoor","to":"port_regent"},{"id":786,"from":"aldmoor","to":"port_regent"},{"id":787,"from":"aldmoor","to":"port_regent"},{"id":788,"from":"aldmoor","to":"port_regent"},{"id":705,"from":"eastport","to":"barleigh"},{"id":706,"from":"eastport","to":"barleigh"},{"id":707,"from":"eastport","to":"barleigh"},{"id":759,"from":"eastport","to":"port_regent"},{"id":760,"from":"eastport","to":"port_regent"},{"id":761,"from":"eastport","to":"port_regent"},{"id":789,"from":"eastport","to":"port_regent"},{"id":790,"from":"eastport","to":"port_regent"},{"id":791,"from":"eastport","to":"port_regent"},{"id":870,"from":"aldmoor","to":"port_regent"},{"id":871,"from":"aldmoor","to":"port_regent"},{"id":872,"from":"aldmoor","to":"port_regent"},{"id":879,"from":"aldmoor","to":"westhaven"},{"id":880,"from":"aldmoor","to":"westhaven"},{"id":881,"from":"aldmoor","to":"westhaven"},{"id":559,"from":"wendle","to":"eastport"},{"id":560,"from":"wendle","to":"eastport"}]],[{"heap":{"town":"westhaven","gauge":"broad"}},[]],[{"heap":{"town":"barleigh","gauge":"broad"}},[{"id":756,"from":"pippin","to":"wendle"},{"id":757,"from":"pippin","to":"wendle"},{"id":758,"from":"pippin","to":"wendle"},{"id":771,"from":"pippin","to":"highfell"},{"id":772,"from":"pippin","to":"highfell"},{"id":773,"from":"pippin","to":"highfell"},{"id":933,"from":"barleigh","to":"greyscar"},{"id":934,"from":"barleigh","to":"greyscar"},{"id":935,"from":"barleigh","to":"greyscar"}]],[{"heap":{"town":"port_regent","gauge":"broad"}},[]],[{"heap":{"town":"marlow","gauge":"broad"}},[{"id":714,"from":"pippin","to":"aldmoor"},{"id":715,"from":"pippin","to":"aldmoor"},{"id":716,"from":"pippin","to":"aldmoor"},{"id":855,"from":"pippin","to":"eastport"},{"id":856,"from":"pippin","to":"eastport"},{"id":857,"from":"pippin","to":"eastport"},{"id":825,"from":"barleigh","to":"saltby"},{"id":826,"from":"barleigh","to":"saltby"},{"id":827,"from":"barleigh","to":"saltby"},{"id":783,"from":"westhaven","to":"aldmoor"},{"id":784,"from":"westhaven","to":"aldmoor"},{"id":785,"from":"westhaven","to":"aldmoor"},{"id":561,"from":"eastport","to":"westhaven"}]],[{"heap":{"town":"pippin","gauge":"broad"}},[{"id":912,"from":"pippin","to":"kingsferry"},{"id":913,"from":"pippin","to":"kingsferry"},{"id":914,"from":"pippin","to":"kingsferry"},{"id":930,"from":"pippin","to":"port_regent"},{"id":931,"from":"pippin","to":"port_regent"},{"id":932,"from":"pippin","to":"port_regent"}]],[{"heap":{"town":"lowmouth","gauge":"broad"}},[]],[{"train":8},[{"id":558,"from":"wendle","to":"eastport"}]],[{"heap":{"town":"skarn","gauge":"narrow"}},[{"id":927,"from":"skarn","to":"lowmouth"},{"id":928,"from":"skarn","to":"lowmouth"},{"id":929,"from":"skarn","to":"lowmouth"}]],[{"train":12},[]],[{"train":1},[{"id":909,"from":"greyscar","to":"threeways"},{"id":910,"from":"greyscar","to":"threeways"},{"id":911,"from":"greyscar","to":"threeways"}]],[{"heap":{"town":"kingsferry","gauge":"broad"}},[{"id":843,"from":"lowmouth","to":"aldmoor"},{"id":844,"from":"lowmouth","to":"aldmoor"},{"id":845,"from":"lowmouth","to":"aldmoor"},{"id":762,"from":"aldmoor","to":"lowmouth"}]],[{"train":19},[{"id":897,"from":"westhaven","to":"pippin"},{"id":898,"from":"westhaven","to":"pippin"},{"id":899,"from":"westhaven","to":"pippin"}]],[{"heap":{"town":"northgate","gauge":"standard"}},[{"id":648,"from":"kingsferry","to":"highfell"},{"id":649,"from":"kingsferry","to":"highfell"},{"id":650,"from":"kingsferry","to":"highfell"},{"id":780,"from":"saltby","to":"skarn"},{"id":781,"from":"saltby","to":"skarn"},{"id":782,"from":"saltby","to":"skarn"},{"id":876,"from":"saltby","to":"skarn"},{"id":877,"from":"saltby","to":"skarn"},{"id":878,"from":"saltby","to":"skarn"}]],[{"train":24},[]],[{"train":17},[{"id":765,"from":"kingsferry","to":"port_regent"},{"id":766,"from":"kingsferry","to":"port_regent"},{"id":767,"from":"kingsferry","to":"port_regent"}]],[{"train":0},[{"id":481,"from":"saltby","to":"skarn"},{"id":482,"from":"saltby","to":"skarn"},{"id":513,"from":"eastport","to":"highfell"},{"id":514,"from":"eastport","to":"highfell"},{"id":515,"from":"eastport","to":"highfell"}]],[{"train":15},[{"id":498,"from":"tarnwick","to":"eastport"},{"id":499,"from":"tarnwick","to":"eastport"},{"id":500,"from":"tarnwick","to":"eastport"},{"id":861,"from":"threeways","to":"saltby"},{"id":862,"from":"threeways","to":"saltby"},{"id":863,"from":"threeways","to":"saltby"},{"id":537,"from":"tarnwick","to":"aldmoor"},{"id":538,"from":"tarnwick","to":"aldmoor"},{"id":888,"from":"threeways","to":"saltby"},{"id":889,"from":"threeways","to":"saltby"},{"id":890,"from":"threeways","to":"saltby"},{"id":539,"from":"tarnwick","to":"aldmoor"}]],[{"heap":{"town":"wendle","gauge":"broad"}},[{"id":609,"from":"westhaven","to":"highfell"},{"id":610,"from":"westhaven","to":"highfell"},{"id":611,"from":"westhaven","to":"highfell"},{"id":564,"from":"pippin","to":"skarn"},{"id":565,"from":"pippin","to":"skarn"},{"id":566,"from":"pippin","to":"skarn"},{"id":804,"from":"barleigh","to":"tarnwick"},{"id":805,"from":"barleigh","to":"tarnwick"},{"id":806,"from":"barleigh","to":"tarnwick"},{"id":486,"from":"skarn","to":"port_regent"},{"id":487,"from":"skarn","to":"port_regent"},{"id":488,"from":"skarn","to":"port_regent"},{"id":510,"from":"tarnwick","to":"lowmouth"},{"id":511,"from":"tarnwick","to":"lowmouth"},{"id":512,"from":"tarnwick","to":"lowmouth"}]],[{"train":25},[{"id":540,"from":"northgate","to":"port_regent"},{"id":541,"from":"northgate","to":"port_regent"},{"id":894,"from":"threeways","to":"pippin"},{"id":895,"from":"threeways","to":"pippin"},{"id":896,"from":"threeways","to":"pippin"},{"id":542,"from":"northgate","to":"port_regent"}]],[{"train":18},[]],[{"train":2},[{"id":399,"from":"aldmoor","to":"tarnwick"},{"id":400,"from":"aldmoor","to":"tarnwick"},{"id":401,"from":"aldmoor","to":"tarnwick"},{"id":840,"from":"threeways","to":"skarn"},{"id":841,"from":"threeways","to":"skarn"},{"id":842,"from":"threeways","to":"skarn"},{"id":852,"from":"threeways","to":"skarn"},{"id":853,"from":"threeways","to":"skarn"},{"id":854,"from":"threeways","to":"skarn"}]],[{"porter":32},[]],[{"porter":88},[]],[{"heap":{"town":"threeways","gauge":"broad"}},[{"id":651,"from":"port_regent","to":"northgate"},{"id":652,"from":"port_regent","to":"northgate"},{"id":653,"from":"port_regent","to":"northgate"},{"id":612,"from":"pippin","to":"highfell"},{"id":613,"from":"pippin","to":"highfell"},{"id":614,"from":"pippin","to":"highfell"},{"id":678,"from":"marlow","to":"greyscar"},{"id":679,"from":"marlow","to":"greyscar"},{"id":680,"from":"marlow","to":"greyscar"},{"id":711,"from":"lowmouth","to":"greyscar"},{"id":712,"from":"lowmouth","to":"greyscar"},{"id":713,"from":"lowmouth","to":"greyscar"},{"id":717,"from":"lowmouth","to":"highfell"},{"id":718,"from":"lowmouth","to":"highfell"},{"id":719,"from":"lowmouth","to":"highfell"},{"id":657,"from":"lowmouth","to":"greyscar"},{"id":658,"from":"lowmouth","to":"greyscar"},{"id":659,"from":"lowmouth","to":"greyscar"},{"id":924,"from":"threeways","to":"port_regent"},{"id":925,"from":"threeways","to":"port_regent"},{"id":926,"from":"threeways","to":"port_regent"},{"id":567,"from":"highfell","to":"barleigh"},{"id":568,"from":"highfell","to":"barleigh"},{"id":569,"from":"highfell","to":"barleigh"}]],[{"train":20},[]],[{"train":3},[{"id":864,"from":"highfell","to":"port_regent"},{"id":865,"from":"highfell","to":"port_regent"},{"id":866,"from":"highfell","to":"port_regent"}]],[{"train":11},[{"id":813,"from":"kingsferry","to":"tarnwick"},{"id":814,"from":"kingsferry","to":"tarnwick"},{"id":815,"from":"kingsferry","to":"tarnwick"},{"id":936,"from":"eastport","to":"port_regent"},{"id":937,"from":"eastport","to":"port_regent"},{"id":938,"from":"eastport","to":"port_regent"}]],[{"porter":33},[{"id":589,"from":"highfell","to":"marlow"}]],[{"train":10},[{"id":801,"from":"saltby","to":"pippin"},{"id":802,"from":"saltby","to":"pippin"},{"id":803,"from":"saltby","to":"pippin"},{"id":882,"from":"saltby","to":"barleigh"},{"id":883,"from":"saltby","to":"barleigh"},{"id":884,"from":"saltby","to":"barleigh"},{"id":885,"from":"saltby","to":"threeways"},{"id":886,"from":"saltby","to":"threeways"},{"id":887,"from":"saltby","to":"threeways"}]],[{"train":4},[]],[{"porter":48},[]],[{"train":14},[{"id":588,"from":"highfell","to":"marlow"}]],[{"train":6},[]],[{"train":13},[]],[{"train":21},[{"id":846,"from":"pippin","to":"highfell"},{"id":847,"from":"pippin","to":"highfell"},{"id":848,"from":"pippin","to":"highfell"},{"id":517,"from":"eastport","to":"port_regent"},{"id":518,"from":"eastport","to":"port_regent"},{"id":858,"from":"marlow","to":"barleigh"},{"id":859,"from":"marlow","to":"barleigh"},{"id":860,"from":"marlow","to":"barleigh"},{"id":519,"from":"eastport","to":"barleigh"},{"id":520,"from":"eastport","to":"barleigh"},{"id":521,"from":"eastport","to":"barleigh"},{"id":522,"from":"saltby","to":"port_regent"}]],[{"train":16},[{"id":903,"from":"lowmouth","to":"skarn"},{"id":904,"from":"lowmouth","to":"skarn"},{"id":905,"from":"lowmouth","to":"skarn"}]],[{"porter":40},[]],[{"train":7},[]],[{"train":5},[{"id":849,"from":"greyscar","to":"port_regent"},{"id":850,"from":"greyscar","to":"port_regent"},{"id":851,"from":"greyscar","to":"port_regent"},{"id":867,"from":"greyscar","to":"kingsferry"},{"id":868,"from":"greyscar","to":"kingsferry"},{"id":869,"from":"greyscar","to":"kingsferry"},{"id":873,"from":"greyscar","to":"aldmoor"},{"id":874,"from":"greyscar","to":"aldmoor"},{"id":875,"from":"greyscar","to":"aldmoor"}]],[{"porter":34},[]],[{"train":22},[{"id":900,"from":"pippin","to":"threeways"},{"id":901,"from":"pippin","to":"threeways"},{"id":902,"from":"pippin","to":"threeways"}]],[{"porter":41},[{"id":591,"from":"eastport","to":"greyscar"}]],[{"porter":42},[{"id":593,"from":"eastport","to":"greyscar"}]],[{"train":9},[]],[{"porter":80},[{"id":763,"from":"aldmoor","to":"lowmouth"}]],[{"porter":49},[{"id":550,"from":"westhaven","to":"greyscar"}]],[{"porter":89},[]],[{"train":23},[{"id":523,"from":"saltby","to":"port_regent"},{"id":524,"from":"saltby","to":"port_regent"}]],[{"porter":50},[{"id":551,"from":"westhaven","to":"greyscar"}]],[{"porter":43},[{"id":592,"from":"eastport","to":"greyscar"}]],[{"porter":90},[]],[{"porter":91},[{"id":563,"from":"eastport","to":"westhaven"}]],[{"porter":44},[{"id":600,"from":"kingsferry","to":"greyscar"}]],[{"porter":51},[]],[{"porter":92},[{"id":562,"from":"eastport","to":"westhaven"}]],[{"porter":45},[]]],"shipped":948,"delivered":635},"traffic":{"drivers":[{"wait":8,"stood":8,"is_rescuing":false},{"wait":8,"stood":64,"is_rescuing":false},{"wait":8,"stood":88,"is_rescuing":false},{"wait":8,"stood":32,"is_rescuing":false},{"wait":8,"stood":24,"fetching":{"town":"highfell","gauge":"narrow"},"is_rescuing":false},{"wait":8,"stood":168,"is_rescuing":false},{"wait":8,"stood":48,"fetching":{"town":"skarn","gauge":"narrow"},"is_rescuing":false},{"wait":8,"stood":8,"fetching":{"town":"wendle","gauge":"narrow"},"is_rescuing":false},{"wait":8,"stood":8,"is_rescuing":false},{"wait":8,"stood":8,"fetching":{"town":"kingsferry","gauge":"standard"},"is_rescuing":false},{"wait":1,"stood":23,"is_rescuing":false},{"wait":8,"stood":8,"is_rescuing":false},{"wait":8,"stood":8,"fetching":{"town":"threeways","gauge":"standard"},"is_rescuing":false},{"wait":4,"stood":148,"fetching":{"town":"marlow","gauge":"standard"},"is_rescuing":false},{"wait":8,"stood":104,"is_rescuing":false},{"wait":8,"stood":8,"is_rescuing":false},{"wait":8,"stood":8,"is_rescuing":false},{"wait":3,"stood":45,"is_rescuing":false},{"wait":8,"stood":48,"fetching":{"town":"wendle","gauge":"broad"},"is_rescuing":false},{"wait":8,"stood":32,"is_rescuing":false},{"wait":8,"stood":40,"fetching":{"town":"threeways","gauge":"broad"},"is_rescuing":false},{"wait":8,"stood":32,"is_rescuing":false},{"wait":8,"stood":8,"is_rescuing":false},{"wait":8,"stood":32,"is_rescuing":false},{"wait":8,"stood":72,"fetching":{"town":"kingsferry","gauge":"broad"},"is_rescuing":false},{"wait":4,"stood":12,"is_rescuing":false}]},"porters":{"errands":[null,null,null,null,null,null,null,null,null,null,null,null,null,null,null,null,null,null,null,null,null,null,null,null,null,null,null,null,null,null,null,null,{"town":"northgate","from":"narrow","to":"standard","ticks":105},{"town":"northgate","from":"narrow","to":"standard","ticks":45},null,null,null,null,null,null,{"town":"threeways","from":"narrow","to":"broad","ticks":105},{"town":"threeways","from":"standard","to":"narrow","ticks":45},{"town":"threeways","from":"standard","to":"narrow","ticks":15},{"town":"threeways","from":"standard","to":"narrow","ticks":30},{"town":"threeways","from":"standard","to":"narrow","ticks":0},{"town":"threeways","from":"narrow","to":"broad","ticks":90},null,null,{"town":"wendle","from":"broad","to":"narrow","ticks":75},{"town":"wendle","from":"broad","to":"narrow","ticks":30},{"town":"wendle","from":"broad","to":"narrow","ticks":0},null,null,null,null,null,null,null,null,null,null,null,null,null,null,null,null,null,null,null,null,null,null,null,null,null,null,null,null,null,{"town":"kingsferry","from":"standard","to":"broad","ticks":45},null,null,null,null,null,null,null,{"town":"marlow","from":"standard","to":"broad","ticks":75},{"town":"marlow","from":"broad","to":"standard","ticks":105},{"town":"marlow","from":"broad","to":"standard","ticks":90},{"town":"marlow","from":"standard","to":"broad","ticks":45},{"town":"marlow","from":"standard","to":"broad","ticks":60},null,null,null,null,null,null,null,null,null,null,null,null,null,null,null,null,null,null,null,null,null,null,null,null,null,null,null,null,null,null,null,null,null,null,null,null,null,null,null,null,null,null,null]},"treasury":{"pounds":200},"news":[{"tick":3840,"event":{"finished":{"shed":"threeways"}}}],"monthly_backlogs":[0,0,15,21,40,51,60,65,65,65,71,69,67,85,77,86,90,90,91,100,116,132,128,148],"trade":{"rng":[5977556522784220709,17787110128129541660,3120707069944324791,13631942549049877538],"unpaid":[9,21,24,42,6,21,3,32,21,35,21,6,12,9,3,30,18]}},"between":0,"learned":["shed"]}