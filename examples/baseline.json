{
  "pedal": {
    "scale": {"unit": "mm", "step": 0.1, "min": 0, "max": 1023},
    "points": [0, 50, 100, 200, 300, 450, 600, 800],
    "jump_limit": {"rise": 70, "run": 10}
  },
  "speed": {
    "scale": {"unit": "km/h", "step": 0.5, "min": 0, "max": 511},
    "points": [0, 60, 120, 240, 400],
    "jump_limit": {"rise": 50, "run": 20}
  },
  "pressure": {"unit": "bar", "step": 0.05, "min": 0, "max": 4095},
  "cells": [
    [   0,    0,    0,    0,    0],
    [  30,   36,   40,   44,   48],
    [ 100,  116,  128,  140,  150],
    [ 340,  380,  410,  440,  464],
    [ 680,  744,  790,  836,  870],
    [1340, 1430, 1500, 1560, 1610],
    [2140, 2240, 2320, 2390, 2440],
    [3000, 3080, 3140, 3180, 3200]
  ],
  "reviewed": false
}
