{"towns":{"6a3bb0b6-8104-4b93-a81b-70cc762ab8d1":{"design":{"name":"Paper Ferry","layout":{"columns":9,"rows":4,"fuel":8,"squares":[{"front":"depot","back":"meadow"},{"front":"low_house","back":"meadow"},null,null,null,null,{"front":"low_street","back":"meadow"},{"front":"low_house","back":"meadow"},{"front":"meadow","back":"meadow"},{"front":"cottages","back":"meadow"},null,null,{"front":"water","back":"meadow"},{"front":"water","back":"meadow"},null,null,{"front":"woods","back":"meadow"},{"front":"meadow","back":"meadow"},{"front":"field","back":"meadow"},{"front":"meadow","back":"meadow"},{"front":"low_street","back":"meadow"},{"front":"low_house","back":"meadow"},{"front":"low_street","back":"meadow"},{"front":"low_house","back":"meadow"},{"front":"meadow","back":"meadow"},{"front":"mill","back":"meadow"},{"front":"meadow","back":"meadow"},{"front":"woods","back":"meadow"},{"front":"sheep","back":"meadow"},{"front":"cottages","back":"meadow"},{"front":"chapel","back":"meadow"},{"front":"cottages","back":"meadow"},{"front":"field","back":"meadow"},{"front":"woods","back":"meadow"},{"front":"woods","back":"meadow"},{"front":"meadow","back":"meadow"}],"depot":0}},"pass":{"solution":[{"fold":{"axis":"y","from":1,"to":3}},null,"unfold",null,null,{"fold":{"axis":"y","from":1,"to":3}},null,null],"seal":3053598811,"plan":[{"fold":{"axis":"y","from":1,"to":3}},null,"unfold",null,null,{"fold":{"axis":"y","from":1,"to":3}},null,null],"fewest_moves":3,"former":{"columns":8,"rows":4,"fuel":8,"squares":[{"front":"depot","back":"meadow"},{"front":"low_house","back":"meadow"},null,null,null,null,{"front":"low_street","back":"meadow"},{"front":"low_house","back":"meadow"},{"front":"cottages","back":"meadow"},null,null,{"front":"water","back":"meadow"},{"front":"water","back":"meadow"},null,null,{"front":"woods","back":"meadow"},{"front":"field","back":"meadow"},{"front":"meadow","back":"meadow"},{"front":"low_street","back":"meadow"},{"front":"low_house","back":"meadow"},{"front":"low_street","back":"meadow"},{"front":"low_house","back":"meadow"},{"front":"meadow","back":"meadow"},{"front":"mill","back":"meadow"},{"front":"woods","back":"meadow"},{"front":"sheep","back":"meadow"},{"front":"cottages","back":"meadow"},{"front":"chapel","back":"meadow"},{"front":"cottages","back":"meadow"},{"front":"field","back":"meadow"},{"front":"woods","back":"meadow"},{"front":"woods","back":"meadow"}],"depot":0}},"is_spoiled_by_size":false,"is_plan_spoiled":false}}}
