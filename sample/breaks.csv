role,max_work,break
driver,250,30
conductor,230,30
driver,,5
conductor,,5
vehicle,,5
