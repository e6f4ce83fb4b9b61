{"format":"sexto","works":[
["quarto",{"number":1,"marks":[
{"panel":{"leaf":{"column":0,"row":0},"side":"front"},"page":4,"way":"upright"},
{"panel":{"leaf":{"column":1,"row":1},"side":"back"},"way":"upside_down"}
],"moves":[]}],
["sexto",{"number":3,"marks":[
{"panel":{"leaf":{"column":0,"row":0},"side":"front"},"page":12,"way":"upright"},
{"panel":{"leaf":{"column":1,"row":0},"side":"front"},"page":1,"way":"upright"},
{"panel":{"leaf":{"column":0,"row":1},"side":"front"},"page":9,"way":"upside_down"},
{"panel":{"leaf":{"column":1,"row":1},"side":"front"},"page":4,"way":"upside_down"},
{"panel":{"leaf":{"column":0,"row":2},"side":"front"},"page":8,"way":"upright"},
{"panel":{"leaf":{"column":1,"row":2},"side":"front"},"page":5,"way":"upright"},
{"panel":{"leaf":{"column":1,"row":0},"side":"back"},"page":2,"way":"upright"},
{"panel":{"leaf":{"column":1,"row":1},"side":"back"},"page":3,"way":"upside_down"},
{"panel":{"leaf":{"column":0,"row":1},"side":"back"},"page":10,"way":"upside_down"},
{"panel":{"leaf":{"column":1,"row":2},"side":"back"},"page":6,"way":"upright"},
{"panel":{"leaf":{"column":0,"row":2},"side":"back"},"page":7,"way":"upright"}
],"moves":[{"fold":["bottom",1]},"turn_over",{"fold":["top",1]},"turn_over",{"fold":["left",1]}]}]
],"ever_bound":["sexto"],"soaks_through":true}
