#!/usr/bin/env python3
"""A stand-in evaluator: the mean minutes watched over a sample of simulated sessions."""
import os
import random

parameters = dict(word.split("=") for word in os.environ["HALVING_PARAMETERS"].split())
freshness, diversity = float(parameters["freshness"]), float(parameters["diversity"])
samples = int(os.environ["HALVING_SAMPLES"])

true_mean = 12 - 9 * (freshness - 0.6) ** 2 - 14 * (diversity - 0.3) ** 2
sessions = random.Random(f"{os.environ['HALVING_SETTING']} {samples}")
minutes = sum(sessions.expovariate(1 / true_mean) for _ in range(samples))
print(f"{minutes / samples:.3f}")
