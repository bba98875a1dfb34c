0-30110112113 song 1ec21c7f group c6cee2b4 career 21c671f1
1-10120112202 song 498307ae group bdec14ee career ad813ebd
4-12201021000 song 12479455 group c610e896 career 0cb03204
5-32111110004 song c7a71084 group d3fbc4a2 career 1531c17b
6-32201200113 song 107a6afe group 086726bd career 4642aebb
7-40022101200 song 3adde40e group 079badc4 career 61f3d469
8-12022220003 song 843c5636 group 95438569 career 1ab76c1c
9-30020202111 song dee8c896 group 9ef62eee career ccb5005c
55270-20021121211 song 9e294c38 group f029e43e career 7267def9
60293-32120011201 song d47f93f9 group 49a4dc24 career 1ed28f28
65316-40210202111 song f76d87f6 group 8c721a39 career 838d1ce6
70339-32210111101 song d4218851 group 9d2ef37c career 5419e4ec
75362-02221200100 song f6aafad5 group 65499388 career 3da470bf
90431-31102122000 song 788febec group 6276105d career 3161cd0b
95454-41120220111 song 50c61eae group ecf7a7bc career ce0ca3d3
100477-12012102000 song 9851e69b group 8022b4a1 career 05db4630
105500-40122130200 song b6367f66 group 305556c1 career 71b24e9d
110523-02022111203 song fb33c449 group b39fef41 career b7237b5a
115546-12111211002 song 2e430041 group 59c98af8 career 4eec1716
120569-20020032212 song 1ea6806b group f922dadc career dd1f220a
125592-31212141002 song 93b5cf29 group fcd9bf8c career be08bc09
130615-22121112201 song 94728269 group f72a3892 career 47c3b735
135638-11020220102 song b188d756 group cc6d3689 career feae9395
140661-22012012201 song ea8a0126 group 17c77b7e career d4561748
145684-20000002104 song 369281b8 group 848280b3 career 35aea6a8
150707-01111210000 song 838089c4 group 4f0409cf career 2f3b3e75
155730-20010111100 song 2199f2d4 group 30d2678f career e0b7764b
160753-21210031110 song f092d18a group 035a8e49 career fd7385ea
165776-31202012121 song c7dff052 group ba07cbaa career 7f94a754
170799-41022022000 song 7eba1b48 group 3fef3e69 career 3d5b923b
175822-10020001113 song 399bc5c4 group 3138ae6d career fc5c24a4
180845-11000011001 song f7ab2b15 group bc369dc8 career ff6c4769
185868-02022220031 song 596469e6 group a868892c career 58ded7c2
190891-40011212211 song 79b5729d group cc2d86d1 career 9d61b114
195914-41102221112 song a3550ff0 group 925b9b84 career 851e926f
200937-22110002110 song 490d501b group 5d3d7c10 career 6239c80c
205960-21110122002 song d348462b group dda8ccd0 career 7d6453e7
210983-42012001000 song 1c02d6e4 group f6f88f96 career e37ec33e
216006-22010110000 song b0bc50df group bba76a6e career d9a3d5f4
221029-20100010211 song 6cbfc08b group d13184e7 career 58bcae09
226052-40000021003 song 972ee3b6 group 4ff556c5 career ea8d8c29
231075-30111002203 song 28ea2cba group ee66d496 career 725064cd
236098-02002221202 song a938b3bd group 6423dd47 career 6b4590be
241121-10221031120 song 025c2564 group f9849b23 career c9ae0250
256190-11112040011 song 255686df group c84aa272 career 3700516f
261213-31101222221 song 5f08ed20 group 5923131f career 458ffddf
266236-11120020211 song 32d76799 group 0d70198b career 5851cb49
271259-02220000002 song 6854e7b9 group edc91067 career 23607312
276282-32102010221 song ff92723c group 7b53d9ee career 5aa626b0
281305-21021102011 song b7fb614c group acd5f366 career 0a294124
286328-41110010000 song 148deffc group b1c1e7c3 career 777f874f
291351-40012011202 song b77258d8 group 82a00c75 career 504f01fd
296374-01011210201 song 188b1da7 group f2702329 career c70c66a5
301397-42202021000 song f660811d group 545c09dd career a0b20870
306420-02102102211 song a11f8752 group a1687473 career 9c27226d
311443-32112102201 song dcf6787b group 2dff9153 career 49940d87
316466-01221210113 song b33b16b2 group cb8d4f72 career 7caf4a10
321489-11211230112 song e0888b43 group 7493d0a5 career 6c8d7d01
326512-42120201001 song 484bede0 group 1cfe2f37 career 7b8b4682
336558-21002211104 song c67147f9 group 9abff975 career e2802bdb
341581-21100201113 song fc799026 group 5cfe154c career 545852bd
346604-40211200200 song 4d605425 group d08d5911 career 29aeaf76
351627-30021112102 song 67f5dcf2 group c31e8f43 career 64801013
356650-00002031122 song 40285f29 group 24909398 career 47f5ee08
361673-40102220002 song eb002cd9 group dd634e62 career 1d8a0315
366696-31001111203 song f4d7fb42 group feceb8d3 career 7eb23baf
371719-32122010220 song f53c339b group c05c97d6 career 7b18e096
376742-21012001011 song a8b17260 group aaaa8099 career 3075a462
381765-31221211012 song 6e0b3a0b group abf359ef career 4acd87b5
386788-32021211200 song 4287c65d group a211f38f career 021877cc
391811-30200120012 song 7e853a87 group b0dc3d1a career 9b7a02fa
396834-11202111000 song 96550e96 group 7347b439 career 8ccf3435
401857-22012120000 song b218ec22 group 968b4eda career 5cc2bcd9
406880-20112210000 song 2a71a928 group d34ec4e0 career ec1095f4
411903-20112102200 song 55cd2f28 group 4c7211e9 career 18f1168e
416926-12210002113 song 4157afdc group 309b928e career 96563c17
421949-10101220000 song 05bce330 group 4af7e94e career f7083b7a
426972-10010201002 song 08e1bb81 group cd601570 career e9541ccd
431995-00002102012 song e4800e7c group 09b11b26 career b78a882a
437018-01202100001 song 076db8db group 67944205 career dc137929
442041-30121022200 song 67c7f71a group 4f24b660 career 9f133207
447064-22101212210 song 30f84b78 group 513575f6 career 6ff0250e
452087-32200012201 song 9f0f714c group 33e8abf4 career b0126020
457110-22222120201 song a8f79968 group 22b41553 career 5c307a39
462133-42112110002 song ffd05185 group 2916108e career 7039ad58
467156-31021111021 song 97b5aad1 group 945aedf2 career 1d4154dc
472179-32012101020 song aba0c597 group b3d3d6b4 career 3dfa204d
477202-12011001103 song a6c120a6 group 5aada119 career ea1c1cd5
482225-00002022001 song 2ce2f10c group c4d16b5d career 5d54c346
487248-32012122022 song 50973795 group 44416dd8 career 5331098b
492271-02100000202 song 0fc6f869 group d3b2b9a6 career 2b38173c
497294-41002211212 song 7b2f85db group 0a66475a career 5523170d
502317-30010122102 song e38f0e2e group 715daf30 career edf41614
507340-21202101022 song 8b33b482 group cf4424ee career eef5244a
517386-11120222103 song 6292591f group 7c4dde73 career 721d01a6
522409-10221002111 song 7108f09d group 8d5aa5d3 career 2987ce24
527432-30212111202 song 5e201990 group 708bfe63 career fe3a5476
532455-20012210103 song 62e58d59 group b1bd6187 career d95eaf61
537478-31001200101 song 9cec408e group 14a6e77a career 362ca908
542501-32012011112 song a3b9df5f group a35b2b82 career 6c5ac214
547524-42102211012 song 1a019c74 group 19552b9b career 0bf4b7e0
552547-11000212203 song d3fea876 group c3ef3319 career d5fda7d2
557570-01221221101 song 75c6755a group 83909801 career d0405012
562593-00021001104 song e8a81ca6 group e0f248c4 career e980d048
567616-11011120002 song 6fced6e1 group de6e1c74 career 04bc8597
572639-22121110231 song bd599082 group 72c90e6a career 9217c00c
577662-40002212210 song 0569cf7f group c0a20ab3 career 3b5d977b
582685-42211201102 song cf0e4c69 group 226fa85b career dbe828f5
592731-30011011103 song 210a2a88 group c0b5251f career d9cd7572
597754-01000122111 song 9f426bb9 group 9f52d60a career 2c93d941
602777-30022220022 song f4ba02dc group acc7e946 career 26e68690
607800-02022020020 song 5f64d475 group 04d49f91 career e475d99f
612823-40102200211 song 8f648281 group 29c97247 career fd517449
617846-22122000203 song 68faa8a1 group 6411de16 career 61f26fa9
622869-12101102111 song 2e37fafa group c625c0d0 career 0f66d395
627892-01110120001 song 50e88b5e group 8d8e46a0 career 5e4de60e
632915-22102021120 song f66a3571 group a60a95e4 career e3df4bb6
637938-41100210012 song d36d8258 group 815fbdc9 career 497ac110
642961-22112110021 song 06eb3082 group 796e57de career 8f6f4fd6
647984-41000200111 song 1f5ee60d group 518b6cae career 0581e768
653007-00211012112 song fed348c1 group d4292ed4 career 752a8e06
658030-41121121202 song aa623407 group b544ca21 career 1e748c5f
663053-20001000002 song 19460246 group bc293817 career 75597312
673099-01222000200 song 15e29cd4 group ce7d53a4 career ebda4533
678122-10012222101 song 8e67a5f6 group 8e802662 career 87b5d504
683145-10121002001 song c0576ee6 group 9d266762 career 3b0bd71c
688168-11210201122 song 14113eff group 9e0557dd career 6c59cdd7
693191-31200230210 song 689de5c7 group eb0e88fd career 8be23687
703237-22020222101 song 61dd1aa1 group cd1a1253 career 4590b05c
708260-00121201202 song 09095b1e group 89d10c58 career 76f2be70
713283-11022202202 song a3442f62 group ea5a9df3 career 5f0407dd
718306-21200011200 song ae959c7f group 3c8bdf4a career 8c678131
723329-32010111210 song 659fa031 group d954354a career cd89f444
728352-40221102112 song 0bb09fcd group 05a0ebaf career 87849923
733375-02201021203 song 9537a50c group fd396b93 career e733581b
738398-22210010112 song dc633cb0 group bd107770 career 8def6f11
743421-21210200003 song c0292e49 group cf074938 career d379d551
753467-31110100100 song 37e773e3 group b98bb2b5 career d32290dd
758490-22102201013 song 455fdf4f group 1a0bde60 career 05f37c6d
763513-30211001013 song cc198c17 group a30a0c1b career 202010a9
768536-41200220020 song 26f49bcc group e915b612 career 31287102
773559-41012120121 song 8407941f group c40f30cb career 91aa5fce
778582-30210201000 song 77dc0b9d group 668cc318 career f3f8f43e
783605-20120221010 song 70e5133d group 44382849 career b1095b56
788628-10001211001 song baa71614 group e45b7ed6 career e229f20c
793651-00110110203 song 81726c3d group 37adc39d career 87de2cad
798674-20222231002 song ae34d593 group c37c3d45 career 9ed5e5d4
803697-12201000100 song 02c2b462 group 5f315441 career cc3c54b9
808720-21020122001 song 5ac79676 group 12af77c7 career 4dacd887
813743-02110012000 song 5dc0d6d3 group c3f15ea8 career 726ab549
818766-12020200002 song 2235240a group 0ba39b35 career 01c0e2d1
823789-00001000010 song d6fd41a4 group 93595ef2 career d706e35f
828812-32220101012 song ef8da53a group fb408090 career 8cd53b2d
833835-21201012111 song edee2d61 group 4dcd9cd7 career 7e927dea
838858-20110101112 song bed31438 group 54f8e85f career e494dfec
843881-10122012112 song 271dc67f group e6742655 career 483cc008
848904-32101202101 song c219353c group b58f3034 career eb650c86
853927-42220012103 song 2edfc87f group 1aa6e74b career 69b31945
858950-21201221003 song 077a1b02 group 6c99729e career d35fb7a6
863973-42212210112 song 51fc5a88 group 56af3dec career b8efc519
868996-11100110002 song e8616c15 group d844123f career e35df947
874019-20010001111 song 2c81d2e4 group bb517c7f career 0b4b44e3
879042-11220110102 song f8369cdf group 0c31cfce career 1f3b8543
884065-41011231000 song 0d55762e group 1a53ff35 career f8b4eb28
889088-00100101201 song 61c2cfd9 group c1711fb8 career 701b6479
894111-02200212200 song 7e507edf group 579ea5f6 career fe663f26
899134-41120022200 song 5bbf5e89 group 7099b910 career a50f4b85
904157-42221101102 song a8b70c8b group 724046fe career d201e348
909180-12002031201 song aea60597 group c1a6ec55 career 438d4a10
914203-20020112003 song 49cff028 group 824fb62b career cec46d13
919226-12112201210 song 521323c7 group 4fe37e59 career 932ccc4f
924249-20012100111 song 4813bd08 group afc329cb career 43699ca7
929272-12121111013 song 4f1e78c8 group c210cbac career fb713f69
939318-20111211104 song 1423ad18 group ec7ab618 career 8a010020
944341-02212011001 song 8b06c9df group 62b514bf career e28ada8a
949364-40201211122 song e2722334 group 9ddca17d career bd61a748
954387-12210121001 song 212e770d group 32f1186f career 2d738f9f
959410-10221002113 song 451ccf3d group 324d19ce career 1da7ff82
964433-21111130211 song 15772579 group 6b29c421 career 3763312f
969456-40001202012 song b5c9f980 group a108c7c7 career 142dc7b9
979502-20111010000 song cb4a9306 group ad81bcf6 career 4cda215d
984525-42102222200 song e3e8986f group 599755a2 career 41653c70
989548-31002110003 song b861e183 group 36950728 career 1bb68243
994571-10111222110 song b56bdd1f group 6f5ed1ef career fb08aec5
999999-12101121201 song 749e6c6d group 2b1bc02e career c9224149
2-42002031012 song 74e5a866 group bfd6339b career cb224d31
3-42002010111 song 4d63bbf2 group f99ae886 career 39f20e85
50247-22101112010 song 337f3966 group dfeca958 career 32e45e07
80385-41120211101 song 569a895d group 6008d717 career fac2ffe0
85408-00221000200 song a063277a group 7ad5f918 career 0042e59a
246144-31122222201 song 4ffbdf5c group c24928c3 career 392a1660
251167-32000021210 song 116c1bc3 group 1e2e37c8 career 697d5e2e
331535-01121012003 song 8cf98bc2 group 2e4434f5 career 0cec2ef0
512363-01121111000 song 9172d4fd group aec6bb9e career f816ed48
587708-21120231131 song 387180ae group 4b9ae35e career 6a28a104
668076-40220121103 song a3f34c30 group 564db088 career 25eaba3e
698214-01121101202 song 1cd0c299 group 42d279e7 career ef87244a
748444-31121111002 song cd2bf97a group 45819e10 career a41f0b26
934295-21222012111 song 74b44f90 group 9daf68cd career cb250bd3
974479-01121200210 song 53433deb group 99d64bb8 career c5a8128a
1000-31mc2hc1lcbe11k50lc2k43mcld2bd1ld2k40bd2k41 song 6090a03e group 6093e51c career 03a94faa
1001-1k652k73mdlc2k64mcle1k65hale2ha0k621be10k640k491k53ha song c5a707a8 group f0a62a5f career 7644a453
1002-4k46hcma2k441k45mc0k53mc0mc0k653ld0ld2k63ld0k57ld1ld song b7cb45db group d485f18c career d3e5ec6d
1003-4k52mbld0k44ha0k51hbmald2hb1hbmabd1k621k62mblc1mbld2k590k632k57ma song 889289a2 group 7a2f9d69 career f41f0bb4
1004-1male1k72hcmabe0mcld0k672hcld0lcbe0bd1k64mald1k66ma01 song 06cea1f8 group 7d19379a career 458378e5
1005-3k58mcle1k57le0le2k532k48malc1ma20mc01lc0mc song 29c8a2d0 group 07d7fd60 career 74d11e7f
1006-3hcbe0k57mbbe00hamc0k47le2la0la2k462mb1k482mbbe song 68e48bc4 group caa43d01 career f22feeea
1007-4k43la0k461bd1k522mb2k42hbmc0k4220ma1k412mc song ce548e4a group 1e48eb92 career 6028c171
1008-1k70mcle2k63mdbe1md2k62mc1ha0labd10ld2k602k590k58ld song 6480fcff group 8b026da3 career a88d9018
1009-32k52malc1mb0hc2hcla2hc1mb11k46ma11be song f29a9da4 group 895330b4 career b2b2f8f1
1010-2lebd1k590hble2mb010k63mc1k65lc10k62ld0bd song ffff5a54 group 2af11c4f career ea50a2fa
1011-21k63mabd0k66labd1hb0k63hb2k55hb0ld10bd0k59hbla2hbld song 101f7279 group b7084517 career 97ceb627
1012-3k53hbmcle0k57hcmabe2k50mc1mc0lc22k470mcbd00k45lc0k54bd song 16e478eb group 0404fc3f career 87d0f794
1013-411k52mblc02mb1mb2k65mb0mcbe0k620k67bd3k40 song 3c0f8722 group 0b57486b career 979b885b
1014-3mabe0k57le02k49hb0k55hbmc0k57mb0ha1hblc10mabe3k46la song c82b6fe0 group 7af8bcac career f80e18e5
1015-0hbmcle2k59mcbe2k69lcbe12mblc1hbma2ma0mb0k580mb2k57ma song eac04510 group ab973b06 career f9122a25
1016-4hbld1k52hbmcla00ma1k48malc0hc2hbla0mc1k530mbbd2k56mbbd song fa69894c group ad871ab7 career e731893c
1017-02k59mcld1hbbd1ld2hc0lcbd0be2mc2mcbe0be2 song db56efa8 group 04d434a9 career c5770bf8
1018-3hbla1k47hbmale1k57hc0k52hblc0mcbe2k461hb1k470mb0mbbe1mb song 95ddc1bb group 2fa334e5 career ee9c01f2
1019-4halc1k52hamcld2k4220ld13k60ld2k59bd2k52ld0k51mabd2ma song 331a8b3f group 64f1b683 career 150e8bd6
