aeb9be37 {"stamp":{"number":1,"at":"2027-01-07T09:00:01.000001Z","worker":"lab:10"},"plan":{"rule":{"one_in":3,"lower_is_better":false},"samples":[500,20000],"settings":{"owl":"boost=1","bee":"boost=2","cow":"boost=3","yak":"boost=4","elk":"boost=5","fox":"","gnu":"boost=7","hen":"boost=8 mix=0.5","ant":"boost=9","jay":"boost=10","koi":"boost=11","pig":"boost=12"}}}
f0dc55e4 {"stamp":{"number":2,"at":"2027-01-07T09:00:02.000001Z","worker":"lab:11"},"event":{"started":{"trial":{"setting":"owl","level":1},"ticket":101,"evaluator":["sh","ev.sh"],"digests":[null,"629758ccc33dbda681d4c9a14f27f8bed6d5f38204ba83a2b5e859af38cca61c"],"locks":{"inode":7,"born":1799312400000000000}}}}
63e1b9be {"stamp":{"number":3,"at":"2027-01-07T09:00:03.000001Z","worker":"lab:11"},"event":{"ended":{"trial":{"setting":"owl","level":1},"ticket":101,"outcome":{"scored":0.61}}}}
6c818564 {"stamp":{"number":4,"at":"2027-01-07T09:00:04.000001Z","worker":"lab:11"},"event":{"started":{"trial":{"setting":"bee","level":1},"ticket":102,"evaluator":["sh","ev.sh"],"digests":[null,"629758ccc33dbda681d4c9a14f27f8bed6d5f38204ba83a2b5e859af38cca61c"],"locks":{"inode":7,"born":1799312400000000000}}}}
e26aeb4f {"stamp":{"number":5,"at":"2027-01-07T09:00:05.000001Z","worker":"lab:11"},"event":{"ended":{"trial":{"setting":"bee","level":1},"ticket":102,"outcome":{"scored":0.2}}}}
e41ca53c {"stamp":{"number":6,"at":"2027-01-07T09:00:06.000001Z","worker":"lab:11"},"event":{"started":{"trial":{"setting":"cow","level":1},"ticket":103,"evaluator":["sh","ev.sh"],"digests":[null,"629758ccc33dbda681d4c9a14f27f8bed6d5f38204ba83a2b5e859af38cca61c"],"locks":{"inode":7,"born":1799312400000000000}}}}
70bd432e {"stamp":{"number":7,"at":"2027-01-07T09:00:07.000001Z","worker":"lab:11"},"event":{"ended":{"trial":{"setting":"cow","level":1},"ticket":103,"outcome":{"scored":0.35}}}}
8c635d5d {"stamp":{"number":8,"at":"2027-01-07T09:00:08.000001Z","worker":"lab:11"},"event":{"promoted":{"from":{"setting":"owl","level":1},"standing":{"rank":1,"among":3}}}}
b3024624 {"stamp":{"number":9,"at":"2027-01-07T09:00:09.000001Z","worker":"lab:11"},"event":{"started":{"trial":{"setting":"owl","level":2},"ticket":104,"evaluator":["sh","ev.sh"],"digests":[null,"629758ccc33dbda681d4c9a14f27f8bed6d5f38204ba83a2b5e859af38cca61c"],"locks":{"inode":7,"born":1799312400000000000}}}}
334a13c1 {"stamp":{"number":10,"at":"2027-01-07T09:00:10.000001Z","worker":"lab:11"},"event":{"ended":{"trial":{"setting":"owl","level":2},"ticket":104,"outcome":{"scored":0.72}}}}
0002ebdc {"stamp":{"number":11,"at":"2027-01-07T09:00:11.000001Z","worker":"lab:11"},"event":{"started":{"trial":{"setting":"yak","level":1},"ticket":105,"evaluator":["sh","ev.sh"],"digests":[null,"629758ccc33dbda681d4c9a14f27f8bed6d5f38204ba83a2b5e859af38cca61c"],"locks":{"inode":7,"born":1799312400000000000}}}}
1398a3ab {"stamp":{"number":12,"at":"2027-01-07T09:00:12.000001Z","worker":"lab:11"},"event":{"ended":{"trial":{"setting":"yak","level":1},"ticket":105,"outcome":{"scored":0.4}}}}
2a836aaf {"stamp":{"number":13,"at":"2027-01-07T09:00:13.000001Z","worker":"lab:11"},"event":{"started":{"trial":{"setting":"elk","level":1},"ticket":106,"evaluator":["sh","ev.sh"],"digests":[null,"629758ccc33dbda681d4c9a14f27f8bed6d5f38204ba83a2b5e859af38cca61c"],"locks":{"inode":7,"born":1799312400000000000}}}}
f9d42952 {"stamp":{"number":14,"at":"2027-01-07T09:00:14.000001Z","worker":"lab:11"},"event":{"ended":{"trial":{"setting":"elk","level":1},"ticket":106,"outcome":{"scored":0.65}}}}
18a40e3d {"stamp":{"number":15,"at":"2027-01-07T09:00:15.000001Z","worker":"lab:11"},"event":{"promoted":{"from":{"setting":"elk","level":1},"standing":{"rank":1,"among":5}}}}
3b6256d0 {"stamp":{"number":16,"at":"2027-01-07T09:00:16.000001Z","worker":"lab:11"},"event":{"started":{"trial":{"setting":"elk","level":2},"ticket":107,"evaluator":["sh","ev.sh"],"digests":[null,"629758ccc33dbda681d4c9a14f27f8bed6d5f38204ba83a2b5e859af38cca61c"],"locks":{"inode":7,"born":1799312400000000000}}}}
af870077 {"stamp":{"number":17,"at":"2027-01-07T09:00:17.000001Z","worker":"lab:11"},"event":{"ended":{"trial":{"setting":"elk","level":2},"ticket":107,"outcome":{"scored":0.7}}}}
71d1edde {"stamp":{"number":18,"at":"2027-01-07T09:00:18.000001Z","worker":"lab:11"},"event":{"started":{"trial":{"setting":"fox","level":1},"ticket":108,"evaluator":["sh","ev.sh"],"digests":[null,"629758ccc33dbda681d4c9a14f27f8bed6d5f38204ba83a2b5e859af38cca61c"],"locks":{"inode":7,"born":1799312400000000000}}}}
879aefc7 {"stamp":{"number":19,"at":"2027-01-07T09:00:19.000001Z","worker":"lab:11"},"event":{"ended":{"trial":{"setting":"fox","level":1},"ticket":108,"outcome":{"scored":0.4}}}}
847c0de0 {"stamp":{"number":20,"at":"2027-01-07T09:00:20.000001Z","worker":"lab:11"},"event":{"started":{"trial":{"setting":"gnu","level":1},"ticket":109,"evaluator":["sh","ev.sh"],"digests":[null,"629758ccc33dbda681d4c9a14f27f8bed6d5f38204ba83a2b5e859af38cca61c"],"locks":{"inode":7,"born":1799312400000000000}}}}
9873f7bf {"stamp":{"number":21,"at":"2027-01-07T09:00:21.000001Z","worker":"lab:11"},"event":{"ended":{"trial":{"setting":"gnu","level":1},"ticket":109,"outcome":{"scored":0.1}}}}
626fb317 {"stamp":{"number":22,"at":"2027-01-07T09:00:22.000001Z","worker":"lab:11"},"event":{"started":{"trial":{"setting":"hen","level":1},"ticket":110,"evaluator":["sh","ev.sh"],"digests":[null,"629758ccc33dbda681d4c9a14f27f8bed6d5f38204ba83a2b5e859af38cca61c"],"locks":{"inode":7,"born":1799312400000000000}}}}
c9748f33 {"stamp":{"number":23,"at":"2027-01-07T09:00:23.000001Z","worker":"lab:11"},"event":{"ended":{"trial":{"setting":"hen","level":1},"ticket":110,"outcome":{"scored":0.55}}}}
91636d31 {"stamp":{"number":24,"at":"2027-01-07T09:00:24.000001Z","worker":"lab:11"},"event":{"started":{"trial":{"setting":"ant","level":1},"ticket":111,"evaluator":["sh","ev.sh"],"digests":[null,"629758ccc33dbda681d4c9a14f27f8bed6d5f38204ba83a2b5e859af38cca61c"],"locks":{"inode":7,"born":1799312400000000000}}}}
36baabba {"stamp":{"number":25,"at":"2027-01-07T09:00:25.000001Z","worker":"lab:11"},"event":{"ended":{"trial":{"setting":"ant","level":1},"ticket":111,"outcome":{"scored":0.4}}}}
14419782 {"stamp":{"number":26,"at":"2027-01-07T09:00:26.000001Z","worker":"lab:11"},"event":{"promoted":{"from":{"setting":"hen","level":1},"standing":{"rank":3,"among":9}}}}
9961838d {"stamp":{"number":27,"at":"2027-01-07T09:00:27.000001Z","worker":"lab:11"},"event":{"started":{"trial":{"setting":"hen","level":2},"ticket":112,"evaluator":["sh","ev.sh"],"digests":[null,"629758ccc33dbda681d4c9a14f27f8bed6d5f38204ba83a2b5e859af38cca61c"],"locks":{"inode":7,"born":1799312400000000000}}}}
62727e29 {"stamp":{"number":28,"at":"2027-01-07T09:00:28.000001Z","worker":"lab:11"},"event":{"ended":{"trial":{"setting":"hen","level":2},"ticket":112,"outcome":{"scored":0.81}}}}
0d72e24a {"stamp":{"number":29,"at":"2027-01-07T09:00:29.000001Z","worker":"lab:11"},"event":{"started":{"trial":{"setting":"jay","level":1},"ticket":113,"evaluator":["sh","ev.sh"],"digests":[null,"629758ccc33dbda681d4c9a14f27f8bed6d5f38204ba83a2b5e859af38cca61c"],"locks":{"inode":7,"born":1799312400000000000}}}}
3045b8b4 {"stamp":{"number":30,"at":"2027-01-07T09:00:30.000001Z","worker":"lab:11"},"event":{"ended":{"trial":{"setting":"jay","level":1},"ticket":113,"outcome":{"scored":0.52}}}}
7cf84d86 {"stamp":{"number":31,"at":"2027-01-07T09:00:31.000001Z","worker":"lab:11"},"event":{"started":{"trial":{"setting":"koi","level":1},"ticket":114,"evaluator":["sh","ev.sh"],"digests":[null,"629758ccc33dbda681d4c9a14f27f8bed6d5f38204ba83a2b5e859af38cca61c"],"locks":{"inode":7,"born":1799312400000000000}}}}
f049bcb9 {"stamp":{"number":32,"at":"2027-01-07T09:00:32.000001Z","worker":"lab:11"},"event":{"ended":{"trial":{"setting":"koi","level":1},"ticket":114,"outcome":{"scored":0.3}}}}
811e19ef {"stamp":{"number":33,"at":"2027-01-07T09:00:33.000001Z","worker":"lab:11"},"event":{"started":{"trial":{"setting":"pig","level":1},"ticket":115,"evaluator":["sh","ev.sh"],"digests":[null,"629758ccc33dbda681d4c9a14f27f8bed6d5f38204ba83a2b5e859af38cca61c"],"locks":{"inode":7,"born":1799312400000000000}}}}
f469ee49 {"stamp":{"number":34,"at":"2027-01-07T09:00:34.000001Z","worker":"lab:11"},"event":{"ended":{"trial":{"setting":"pig","level":1},"ticket":115,"outcome":{"scored":0.15}}}}
29009c07 {"stamp":{"number":35,"at":"2027-01-07T09:00:35.000001Z","worker":"lab:11"},"event":{"promoted":{"from":{"setting":"jay","level":1},"standing":{"rank":4,"among":12}}}}
3765ad33 {"stamp":{"number":36,"at":"2027-01-07T09:00:36.000001Z","worker":"lab:11"},"event":{"started":{"trial":{"setting":"jay","level":2},"ticket":116,"evaluator":["sh","ev.sh"],"digests":[null,"629758ccc33dbda681d4c9a14f27f8bed6d5f38204ba83a2b5e859af38cca61c"],"locks":{"inode":7,"born":1799312400000000000}}}}
3138259b {"stamp":{"number":37,"at":"2027-01-07T09:00:37.000001Z","worker":"lab:11"},"event":{"ended":{"trial":{"setting":"jay","level":2},"ticket":116,"outcome":{"scored":0.75}}}}
