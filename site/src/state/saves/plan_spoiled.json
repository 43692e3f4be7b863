{"towns":{"6a3bb0b6-8104-4b93-a81b-70cc762ab8d1":{"design":{"name":"New town","layout":{"columns":4,"rows":2,"fuel":3,"squares":[{"front":"depot","back":"meadow"},null,{"front":"meadow","back":"low_house"},{"front":"meadow","back":"meadow"},{"front":"meadow","back":"meadow"},{"front":"meadow","back":"meadow"},{"front":"meadow","back":"meadow"},{"front":"meadow","back":"meadow"}],"depot":0}},"is_spoiled_by_size":true,"is_plan_spoiled":true,"remembered":{"sheet":{"columns":3,"rows":2,"fuel":3,"squares":[{"front":"depot","back":"meadow"},null,{"front":"meadow","back":"low_house"},{"front":"meadow","back":"meadow"},{"front":"meadow","back":"meadow"},{"front":"meadow","back":"meadow"}],"depot":0},"par":1,"plan":[{"fold":{"axis":"x","from":3,"to":1}},null,null],"fewest_moves":1}}}}
