train,where,minutes,reason
2F02,start,26,Points failure
2N03,start,2,Sticking door
2F12,route,11,Sheep on the line
