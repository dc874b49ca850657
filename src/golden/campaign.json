{"axes":[{"name":"nox","low":1,"high":100,"is_log":true},{"name":"voc","low":0,"high":80,"is_log":false},{"name":"kelvin","low":280,"high":310,"is_log":false}],"coarse_points":5,"depth":2,"policy":{"goal":{"tolerance":1,"threshold":70},"batch_size":2,"lost_after":172800,"attempts":3},"budget":200,"splits":[{"region":1,"axis":0},{"region":8,"axis":2},{"region":6,"axis":1}],"jobs":[{"point":[0,0,0],"batch":1,"issued_at":"2027-01-07T21:41:07.265685Z","outcome":{"finished":41.7}},{"point":[0,0,4],"batch":1,"issued_at":"2027-01-07T21:41:07.265685Z","outcome":"lost"},{"point":[0,0,8],"batch":1,"issued_at":"2027-01-07T21:41:07.265685Z","outcome":{"failed":"failed: \"stiff\""}},{"point":[0,4,0],"batch":1,"issued_at":"2027-01-07T21:41:07.265685Z","outcome":"waiting"},{"point":[0,0,4],"batch":2,"issued_at":"2027-01-07T21:41:07.274900Z","retry_of":1,"outcome":"waiting"}]}
