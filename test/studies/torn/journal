8780947c {"stamp":{"number":1,"at":"2027-01-07T09:00:01.000001Z","worker":"lab:10"},"plan":{"rule":{"one_in":2,"lower_is_better":true},"samples":[10,30],"settings":{"ant":"4","bee":"2","cow":"2","dog":"nan","elk":"hang"}}}
a2185690 {"stamp":{"number":2,"at":"2027-01-07T09:00:02.000001Z","worker":"lab:11"},"event":{"started":{"trial":{"setting":"ant","level":1},"ticket":101,"evaluator":["sh","ev.sh"],"digests":[null,"b7e3dd8ccc0a41a7cc4e9ce36d4c8d891ef07c9df0aa89331f86a723c161794a"]}}}
a3d68d16 {"stamp":{"number":3,"at":"2027-01-07T09:00:03.000001Z","worker":"lab:11"},"event":{"ended":{"trial":{"setting":"ant","level":1},"ticket":101,"outcome":{"scored":4}}}}
7b9d7421 {"stamp":{"number":4,"at":"2027-01-07T09:00:04.000001Z","worker":"lab:11"},"event":{"started":{"trial":{"setting":"bee","level":1},"ticket":102,"evaluator":["sh","ev.sh"],"digests":[null,"b7e3dd8ccc0a41a7cc4e9ce36d4c8d891ef07c9df0aa89331f86a723c161794a"]}}}
d3e46343 {"stamp":{"number":5,"at":"2027-01-07T09:00:05.000001Z","worker":"lab:12"},"event":{"ended":{"trial":{"setting":"bee","level":1},"ticket":102,"outcome":"interrupted"}}}
d780b957 {"stamp":{"number":6,"at":"2027-01-07T09:00:06.000001Z","worker":"lab:12"},"event":{"started":{"trial":{"setting":"bee","level":1},"ticket":103,"evaluator":["sh","ev.sh"],"digests":[null,"b7e3dd8ccc0a41a7cc4e9ce36d4c8d891ef07c9df0aa89331f86a723c161794a"]}}}
e107262a {"stamp":{"number":7,"at":"2027-01-07T09:00:07.000001Z","worker":"lab:12"},"event":{"ended":{"trial":{"setting":"bee","level":1},"ticket":103,"outcome":{"scored":2}}}}
48b4791c {"stamp":{"number":8,"at":"2027-01-07T09:00:08.000001Z","worker":"lab:12"},"event":{"promoted":{"from":{"setting":"bee","level":1},"standing":{"rank":1,"among":2}}}}
0badf00d {"stamp":