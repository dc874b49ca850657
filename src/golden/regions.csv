status,nox_low,nox_high,voc_low,voc_high,kelvin_low,kelvin_high
awaiting,1,10,0,40,280,295
unsampled,1,3.16227766017,0,40,295,310
unsampled,1,10,40,80,280,295
unsampled,1,10,40,80,295,310
unsampled,3.16227766017,10,0,40,295,302.5
unsampled,3.16227766017,10,0,40,302.5,310
unsampled,10,100,0,40,280,295
unsampled,10,100,0,40,295,310
unsampled,10,100,40,60,280,295
unsampled,10,100,40,80,295,310
unsampled,10,100,60,80,280,295
