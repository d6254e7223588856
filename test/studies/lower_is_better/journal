4bccb0b7 {"stamp":{"number":1,"at":"2027-01-07T09:00:01.000001Z","worker":"lab:10"},"plan":{"rule":{"one_in":2,"lower_is_better":true},"samples":[10,30],"settings":{"ant":"k=1","bee":"k=2","cow":"k=3","dog":"k=4","elk":"k=5","fox":"k=6","gnu":"k=7"}}}
b27e5d49 {"stamp":{"number":2,"at":"2027-01-07T09:00:02.000001Z","worker":"lab:11"},"event":{"started":{"trial":{"setting":"ant","level":1},"ticket":101,"evaluator":["sh","ev.sh"],"digests":[null,"b9df058ddbc827c0a18b6f23c995c860f22dd0b82cf357d9cdd8ab57aae2793c"],"locks":{"inode":7,"born":1799312400000000000}}}}
ecbd3a71 {"stamp":{"number":3,"at":"2027-01-07T09:00:03.000001Z","worker":"lab:11"},"event":{"ended":{"trial":{"setting":"ant","level":1},"ticket":101,"outcome":{"scored":-1.5}}}}
12bc3bf8 {"stamp":{"number":4,"at":"2027-01-07T09:00:04.000001Z","worker":"lab:11"},"event":{"started":{"trial":{"setting":"bee","level":1},"ticket":102,"evaluator":["sh","ev.sh"],"digests":[null,"b9df058ddbc827c0a18b6f23c995c860f22dd0b82cf357d9cdd8ab57aae2793c"],"locks":{"inode":7,"born":1799312400000000000}}}}
f6fec994 {"stamp":{"number":5,"at":"2027-01-07T09:00:05.000001Z","worker":"lab:11"},"event":{"ended":{"trial":{"setting":"bee","level":1},"ticket":102,"outcome":{"scored":4.25}}}}
b7d81741 {"stamp":{"number":6,"at":"2027-01-07T09:00:06.000001Z","worker":"lab:11"},"event":{"promoted":{"from":{"setting":"ant","level":1},"standing":{"rank":1,"among":2}}}}
49706dd3 {"stamp":{"number":7,"at":"2027-01-07T09:00:07.000001Z","worker":"lab:11"},"event":{"started":{"trial":{"setting":"ant","level":2},"ticket":103,"evaluator":["sh","ev.sh"],"digests":[null,"b9df058ddbc827c0a18b6f23c995c860f22dd0b82cf357d9cdd8ab57aae2793c"],"locks":{"inode":7,"born":1799312400000000000}}}}
7e47a973 {"stamp":{"number":8,"at":"2027-01-07T09:00:08.000001Z","worker":"lab:11"},"event":{"ended":{"trial":{"setting":"ant","level":2},"ticket":103,"outcome":{"failed":"it exited with 3"}}}}
4a33c2bb {"stamp":{"number":9,"at":"2027-01-07T09:00:09.000001Z","worker":"lab:11"},"event":{"started":{"trial":{"setting":"cow","level":1},"ticket":104,"evaluator":["sh","ev.sh"],"digests":[null,"b9df058ddbc827c0a18b6f23c995c860f22dd0b82cf357d9cdd8ab57aae2793c"],"locks":{"inode":7,"born":1799312400000000000}}}}
3f460cdc {"stamp":{"number":10,"at":"2027-01-07T09:00:10.000001Z","worker":"lab:11"},"event":{"ended":{"trial":{"setting":"cow","level":1},"ticket":104,"outcome":{"scored":0.5}}}}
012838ad {"stamp":{"number":11,"at":"2027-01-07T09:00:11.000001Z","worker":"lab:11"},"event":{"started":{"trial":{"setting":"dog","level":1},"ticket":105,"evaluator":["sh","ev.sh"],"digests":[null,"b9df058ddbc827c0a18b6f23c995c860f22dd0b82cf357d9cdd8ab57aae2793c"],"locks":{"inode":7,"born":1799312400000000000}}}}
5540b930 {"stamp":{"number":12,"at":"2027-01-07T09:00:12.000001Z","worker":"lab:11"},"event":{"ended":{"trial":{"setting":"dog","level":1},"ticket":105,"outcome":{"failed":"it exited with 3"}}}}
54bed433 {"stamp":{"number":13,"at":"2027-01-07T09:00:13.000001Z","worker":"lab:11"},"event":{"started":{"trial":{"setting":"elk","level":1},"ticket":106,"evaluator":["sh","ev.sh"],"digests":[null,"b9df058ddbc827c0a18b6f23c995c860f22dd0b82cf357d9cdd8ab57aae2793c"],"locks":{"inode":7,"born":1799312400000000000}}}}
be3b794b {"stamp":{"number":14,"at":"2027-01-07T09:00:14.000001Z","worker":"lab:11"},"event":{"ended":{"trial":{"setting":"elk","level":1},"ticket":106,"outcome":{"scored":7.5}}}}
7da170b7 {"stamp":{"number":15,"at":"2027-01-07T09:00:15.000001Z","worker":"lab:11"},"event":{"promoted":{"from":{"setting":"cow","level":1},"standing":{"rank":2,"among":4}}}}
7065ca04 {"stamp":{"number":16,"at":"2027-01-07T09:00:16.000001Z","worker":"lab:11"},"event":{"started":{"trial":{"setting":"cow","level":2},"ticket":107,"evaluator":["sh","ev.sh"],"digests":[null,"b9df058ddbc827c0a18b6f23c995c860f22dd0b82cf357d9cdd8ab57aae2793c"],"locks":{"inode":7,"born":1799312400000000000}}}}
4269a36b {"stamp":{"number":17,"at":"2027-01-07T09:00:17.000001Z","worker":"lab:11"},"event":{"ended":{"trial":{"setting":"cow","level":2},"ticket":107,"outcome":{"scored":-2.5}}}}
0fec5342 {"stamp":{"number":18,"at":"2027-01-07T09:00:18.000001Z","worker":"lab:11"},"event":{"started":{"trial":{"setting":"fox","level":1},"ticket":108,"evaluator":["sh","ev.sh"],"digests":[null,"b9df058ddbc827c0a18b6f23c995c860f22dd0b82cf357d9cdd8ab57aae2793c"],"locks":{"inode":7,"born":1799312400000000000}}}}
47ebdf65 {"stamp":{"number":19,"at":"2027-01-07T09:00:19.000001Z","worker":"lab:11"},"event":{"ended":{"trial":{"setting":"fox","level":1},"ticket":108,"outcome":{"scored":0.25}}}}
f8af1dbb {"stamp":{"number":20,"at":"2027-01-07T09:00:20.000001Z","worker":"lab:11"},"event":{"promoted":{"from":{"setting":"fox","level":1},"standing":{"rank":2,"among":5}}}}
94568af6 {"stamp":{"number":21,"at":"2027-01-07T09:00:21.000001Z","worker":"lab:11"},"event":{"started":{"trial":{"setting":"fox","level":2},"ticket":109,"evaluator":["sh","ev.sh"],"digests":[null,"b9df058ddbc827c0a18b6f23c995c860f22dd0b82cf357d9cdd8ab57aae2793c"],"locks":{"inode":7,"born":1799312400000000000}}}}
2aa82829 {"stamp":{"number":22,"at":"2027-01-07T09:00:22.000001Z","worker":"lab:11"},"event":{"ended":{"trial":{"setting":"fox","level":2},"ticket":109,"outcome":{"scored":-3.75}}}}
434e3b51 {"stamp":{"number":23,"at":"2027-01-07T09:00:23.000001Z","worker":"lab:11"},"event":{"started":{"trial":{"setting":"gnu","level":1},"ticket":110,"evaluator":["sh","ev.sh"],"digests":[null,"b9df058ddbc827c0a18b6f23c995c860f22dd0b82cf357d9cdd8ab57aae2793c"],"locks":{"inode":7,"born":1799312400000000000}}}}
06eec4d5 {"stamp":{"number":24,"at":"2027-01-07T09:00:24.000001Z","worker":"lab:11"},"event":{"ended":{"trial":{"setting":"gnu","level":1},"ticket":110,"outcome":{"scored":2.5}}}}
