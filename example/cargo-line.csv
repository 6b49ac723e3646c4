container,x,y,along
Spares,70,8,north-south
Food,70,15,north-south
Waste,70,22,north-south
Science,70,44,north-south
Gas,70,57,north-south
