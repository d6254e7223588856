96cb45ce {"stamp":{"number":1,"at":"2027-01-07T09:00:01.000001Z","worker":"lab:10"},"plan":{"rule":{"one_in":3,"lower_is_better":false},"samples":[10,30],"settings":{"a":"1","b":"2","c":"3"}}}
6eeb55d2 {"stamp":{"number":2,"at":"2027-01-07T09:00:02.000001Z","worker":"lab:11"},"event":{"started":{"trial":{"setting":"a","level":1},"ticket":101,"evaluator":["sh","ev.sh"]}}}
fb54fa40 {"stamp":{"number":3,"at":"2027-01-07T09:00:03.000001Z","worker":"lab:11"},"event":{"ended":{"trial":{"setting":"a","level":1},"ticket":101,"outcome":{"scored":0.1}}}}
b1fdc867 {"stamp":{"number":4,"at":"2027-01-07T09:00:04.000001Z","worker":"lab:11"},"event":{"started":{"trial":{"setting":"b","level":1},"ticket":102,"evaluator":["sh","ev.sh"]}}}
