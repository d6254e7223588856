# A name, and then whatever the evaluator understands.
stale freshness=0.1 diversity=0.1
balanced freshness=0.6 diversity=0.3
varied freshness=0.5 diversity=0.5
newest freshness=0.9 diversity=0.1
