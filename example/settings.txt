# A name, and then whatever the evaluator understands.
f1-d1 freshness=0.1 diversity=0.1
f1-d3 freshness=0.1 diversity=0.3
f1-d5 freshness=0.1 diversity=0.5
f2-d1 freshness=0.2 diversity=0.1
f2-d3 freshness=0.2 diversity=0.3
f2-d5 freshness=0.2 diversity=0.5
f3-d1 freshness=0.3 diversity=0.1
f3-d3 freshness=0.3 diversity=0.3
f3-d5 freshness=0.3 diversity=0.5
f4-d1 freshness=0.4 diversity=0.1
f4-d3 freshness=0.4 diversity=0.3
f4-d5 freshness=0.4 diversity=0.5
f5-d1 freshness=0.5 diversity=0.1
f5-d3 freshness=0.5 diversity=0.3
f5-d5 freshness=0.5 diversity=0.5
f6-d1 freshness=0.6 diversity=0.1
f6-d3 freshness=0.6 diversity=0.3
f6-d5 freshness=0.6 diversity=0.5
f7-d1 freshness=0.7 diversity=0.1
f7-d3 freshness=0.7 diversity=0.3
f7-d5 freshness=0.7 diversity=0.5
f8-d1 freshness=0.8 diversity=0.1
f8-d3 freshness=0.8 diversity=0.3
f8-d5 freshness=0.8 diversity=0.5
f9-d1 freshness=0.9 diversity=0.1
f9-d3 freshness=0.9 diversity=0.3
f9-d5 freshness=0.9 diversity=0.5
