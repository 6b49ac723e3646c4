container,x,y,along
Spares,56,30.5,north-south
Food,57,41.5,north-south
Waste,22,8,north-south
Science,62,54,north-south
Gas,59,58,north-south
