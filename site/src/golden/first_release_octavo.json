{"format":"octavo","works":[["quarto",{"number":2,"marks":[],"moves":[]}],["octavo",{"number":3,"marks":[{"panel":{"leaf":{"column":0,"row":1},"side":"back"},"page":7,"way":"upright"}],"moves":[]}]],"ever_bound":[],"soaks_through":false}
