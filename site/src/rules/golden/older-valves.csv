time_s,valve,nozzle,action,setting_l_min,peak_s,cue,shortfall
2.211,5,Crown,open,153.5,3.855,"Plume on Crown at bar 1, beat 4","Crown sags to 11.3 m of 12.0 m. It's that low for 600 of its 1547 ms, and at best reaches 12.0 m."
2.438,1,West arch,open,103.9,3.546,"Sweep from West arch to West lily at bar 1, beat 3½",West arch sags to 5.1 m of 5.5 m.
2.738,1,West arch,close,0.0,3.546,"Sweep from West arch to West lily at bar 1, beat 3½",
3.159,2,West spire,open,103.9,4.267,"Sweep from West arch to West lily at bar 1, beat 3½",West spire sags to 5.1 m of 5.5 m.
3.459,2,West spire,close,0.0,4.267,"Sweep from West arch to West lily at bar 1, beat 3½",
3.758,5,Crown,close,0.0,3.855,"Plume on Crown at bar 1, beat 4",
3.850,3,West fan,open,103.9,4.989,"Sweep from West arch to West lily at bar 1, beat 3½",
4.150,3,West fan,close,0.0,4.989,"Sweep from West arch to West lily at bar 1, beat 3½",
4.572,4,West lily,open,103.9,5.711,"Sweep from West arch to West lily at bar 1, beat 3½",
4.872,4,West lily,close,0.0,5.711,"Sweep from West arch to West lily at bar 1, beat 3½",
495.179,9,East arch,open,125.3,496.536,"Burst on East arch at bar 200, beat 4½",
495.479,9,East arch,close,0.0,496.536,"Burst on East arch at bar 200, beat 4½",
