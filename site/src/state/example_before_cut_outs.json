{"details":{"name":"Example house","address":"Kamakura, Kanagawa","surveyor":"","notes":"Built in 1974. W6 is behind the bathroom's tiles, and couldn't be opened up."},"survey":{"house":{"ground":{"width":10010,"depth":7280},"upper":{"outline":{"width":7280,"depth":5460},"corner":{"x":2730,"y":1820}},"roof":"tile","new_roof":"light","zone":"z10","soil":"firm"},"walls":[{"number":1,"place":{"level":"ground","axis":"x","line":0,"start":0,"length":1820},"origin":{"existing":[{"construction":"single_brace","joints":"plates","decay":"sound"},"keep"]}},{"number":2,"place":{"level":"ground","axis":"x","line":0,"start":4550,"length":910},"origin":{"existing":[{"construction":"mud","joints":"nails","decay":"sound"},"keep"]}},{"number":3,"place":{"level":"ground","axis":"x","line":0,"start":8190,"length":1820},"origin":{"existing":[{"construction":"single_brace","joints":"nails","decay":"partial"},"keep"]}},{"number":4,"place":{"level":"ground","axis":"x","line":1820,"start":6370,"length":1820},"origin":{"existing":[{"construction":"single_brace","joints":"plates","decay":"sound"},"keep"]}},{"number":5,"place":{"level":"ground","axis":"x","line":3640,"start":0,"length":1820},"origin":{"existing":[{"construction":"mud","joints":"nails","decay":"sound"},"keep"]}},{"number":6,"place":{"level":"ground","axis":"x","line":4550,"start":7280,"length":1820},"origin":{"existing":[{},"keep"]}},{"number":7,"place":{"level":"ground","axis":"x","line":7280,"start":0,"length":1820},"origin":{"existing":[{"construction":"single_brace","joints":"plates","decay":"sound"},{"replace":{"construction":"plywood","joints":"hold_downs"}}]}},{"number":8,"place":{"level":"ground","axis":"x","line":7280,"start":3640,"length":1820},"origin":{"existing":[{"construction":"single_brace","joints":"nails","decay":"partial"},{"replace":{"construction":"plywood","joints":"hold_downs"}}]}},{"number":9,"place":{"level":"ground","axis":"x","line":7280,"start":8190,"length":1820},"origin":{"existing":[{"construction":"single_brace","joints":"nails","decay":"severe"},{"replace":{"construction":"plywood","joints":"hold_downs"}}]}},{"number":10,"place":{"level":"ground","axis":"y","line":0,"start":0,"length":1820},"origin":{"existing":[{"construction":"cross_brace","joints":"plates","decay":"sound"},"keep"]}},{"number":11,"place":{"level":"ground","axis":"y","line":0,"start":4550,"length":2730},"origin":{"existing":[{"construction":"single_brace","joints":"nails","decay":"sound"},"repair"]}},{"number":12,"place":{"level":"ground","axis":"y","line":2730,"start":4550,"length":2730},"origin":{"existing":[{"construction":"mud","joints":"nails","decay":"sound"},"keep"]}},{"number":13,"place":{"level":"ground","axis":"y","line":6370,"start":0,"length":1820},"origin":{"existing":[{"construction":"single_brace","joints":"plates","decay":"sound"},"keep"]}},{"number":14,"place":{"level":"ground","axis":"y","line":7280,"start":4550,"length":1820},"origin":{"existing":[{"construction":"lath","joints":"nails","decay":"sound"},"keep"]}},{"number":15,"place":{"level":"ground","axis":"y","line":10010,"start":0,"length":1820},"origin":{"existing":[{"construction":"cross_brace","joints":"plates","decay":"sound"},"keep"]}},{"number":16,"place":{"level":"ground","axis":"y","line":10010,"start":4550,"length":2730},"origin":{"existing":[{"construction":"single_brace","joints":"nails","decay":"sound"},"repair"]}},{"number":17,"place":{"level":"upper","axis":"x","line":0,"start":0,"length":1820},"origin":{"existing":[{"construction":"single_brace","joints":"plates","decay":"sound"},"keep"]}},{"number":18,"place":{"level":"upper","axis":"x","line":0,"start":5460,"length":1820},"origin":{"existing":[{"construction":"single_brace","joints":"plates","decay":"sound"},"keep"]}},{"number":19,"place":{"level":"upper","axis":"x","line":5460,"start":0,"length":1820},"origin":{"existing":[{"construction":"single_brace","joints":"plates","decay":"sound"},"keep"]}},{"number":20,"place":{"level":"upper","axis":"x","line":5460,"start":4550,"length":2730},"origin":{"existing":[{"construction":"mud","joints":"plates","decay":"sound"},"keep"]}},{"number":21,"place":{"level":"upper","axis":"y","line":0,"start":0,"length":2730},"origin":{"existing":[{"construction":"single_brace","joints":"plates","decay":"sound"},"keep"]}},{"number":22,"place":{"level":"upper","axis":"y","line":3640,"start":3640,"length":1820},"origin":{"existing":[{"construction":"single_brace","joints":"plates","decay":"sound"},"keep"]}},{"number":23,"place":{"level":"upper","axis":"y","line":7280,"start":2730,"length":2730},"origin":{"existing":[{"construction":"single_brace","joints":"plates","decay":"sound"},"keep"]}},{"number":24,"place":{"level":"ground","axis":"x","line":7280,"start":6370,"length":910},"origin":{"added":{"construction":"plywood","joints":"hold_downs"}}}]}}
