job,nox,voc,kelvin,status,ozone,batch,issued_at,retry_of,note
0001-9e374e,1,0,280,finished,41.7,1,2027-01-07T21:41:07.265685Z,,
0002-73a63f,1,0,287.5,lost,,1,2027-01-07T21:41:07.265685Z,,
0003-c0f599,1,0,295,failed,,1,2027-01-07T21:41:07.265685Z,,"failed: ""stiff"""
0004-6d0fda,1,20,280,waiting,,1,2027-01-07T21:41:07.265685Z,,
0005-73a63f,1,0,287.5,waiting,,2,2027-01-07T21:41:07.274900Z,0002-73a63f,
