c714f1ad {"stamp":{"number":1,"at":"2027-01-07T09:00:01.000001Z","worker":"lab:10"},"plan":{"rule":{"one_in":2,"lower_is_better":false},"samples":[10,30],"settings":{"ant":"5","bee":"8","cow":"9"}}}
1145cc54 {"stamp":{"number":2,"at":"2027-01-07T09:00:02.000001Z","worker":"lab:11"},"event":{"started":{"trial":{"setting":"ant","level":1},"ticket":101,"evaluator":["sh","ev.sh"],"digests":[null,"ccfad860aa4054320837d85435fc050f6ff245e15a7234a004d83e3b7e55783b"],"locks":{"inode":7,"born":1799312400000000000}}}}
6cbbbc9b {"stamp":{"number":3,"at":"2027-01-07T09:00:03.000001Z","worker":"lab:11"},"event":{"ended":{"trial":{"setting":"ant","level":1},"ticket":101,"outcome":{"scored":0.5}}}}
b187aae5 {"stamp":{"number":4,"at":"2027-01-07T09:00:04.000001Z","worker":"lab:11"},"event":{"started":{"trial":{"setting":"bee","level":1},"ticket":102,"evaluator":["sh","ev.sh"],"digests":[null,"ccfad860aa4054320837d85435fc050f6ff245e15a7234a004d83e3b7e55783b"],"locks":{"inode":7,"born":1799312400000000000}}}}
a8daf3ee {"stamp":{"number":5,"at":"2027-01-07T09:00:05.000001Z","worker":"lab:11"},"event":{"ended":{"trial":{"setting":"bee","level":1},"ticket":102,"outcome":{"scored":0.8}}}}
5bc90ce7 {"stamp":{"number":6,"at":"2027-01-07T09:00:06.000001Z","worker":"lab:11"},"event":{"promoted":{"from":{"setting":"bee","level":1},"standing":{"rank":1,"among":2}}}}
09998d5d {"stamp":{"number":7,"at":"2027-01-07T09:00:07.000001Z","worker":"lab:11"},"event":{"started":{"trial":{"setting":"bee","level":2},"ticket":103,"evaluator":["sh","ev.sh"],"digests":[null,"ccfad860aa4054320837d85435fc050f6ff245e15a7234a004d83e3b7e55783b"],"locks":{"inode":7,"born":1799312400000000000}}}}
a43d25bd {"stamp":{"number":8,"at":"2027-01-07T09:00:08.000001Z","worker":"lab:11"},"event":{"ended":{"trial":{"setting":"bee","level":2},"ticket":103,"outcome":{"scored":0.8}}}}
e90853a6 {"stamp":{"number":9,"at":"2027-01-07T09:00:09.000001Z","worker":"lab:11"},"event":{"started":{"trial":{"setting":"cow","level":1},"ticket":104,"evaluator":["sh","ev.sh"],"digests":[null,"ccfad860aa4054320837d85435fc050f6ff245e15a7234a004d83e3b7e55783b"],"locks":{"inode":7,"born":1799312400000000000}}}}
fab6e1dd {"stamp":{"number":10,"at":"2027-01-07T09:00:10.000001Z","worker":"lab:11"},"event":{"ended":{"trial":{"setting":"cow","level":1},"ticket":104,"outcome":{"scored":0.9}}}}
