{"plan":{"title":"Filtration","response":"Rate","unit":"L/h","goal":"highest","settings":[{"id":0,"name":"Heat","low":"24","high":"36","unit":"°C"},{"id":1,"name":"Pressure","low":"10","high":"15","unit":""},{"id":2,"name":"Dose","low":"2","high":"4","unit":"%"},{"id":3,"name":"Stirring","low":"slow","high":"fast","unit":""}],"budget":"eight","next_setting_id":8},"sheet":{"factor_count":4,"runs":[{"number":1,"round":1,"combination":{"highs":3},"entry":"65","is_left_out":false},{"number":2,"round":1,"combination":{"highs":0},"entry":"45","is_left_out":false},{"number":3,"round":1,"combination":{"highs":15},"entry":"96","is_left_out":false},{"number":4,"round":1,"combination":{"highs":5},"entry":"60","is_left_out":false},{"number":5,"round":1,"combination":{"highs":6},"entry":"80","is_left_out":false},{"number":6,"round":1,"combination":{"highs":9},"entry":"100","is_left_out":false},{"number":7,"round":1,"combination":{"highs":12},"entry":"75","is_left_out":false},{"number":8,"round":1,"combination":{"highs":10},"entry":"45","is_left_out":false},{"number":9,"round":2,"combination":{"highs":7},"entry":"85","is_left_out":false},{"number":10,"round":2,"combination":{"highs":11},"entry":"124","is_left_out":false},{"number":11,"round":2,"combination":{"highs":2},"entry":"68","is_left_out":false},{"number":12,"round":2,"combination":{"highs":14},"entry":"90","is_left_out":false},{"number":13,"round":2,"combination":{"highs":1},"entry":"91","is_left_out":false},{"number":14,"round":2,"combination":{"highs":13},"entry":"106","is_left_out":false},{"number":15,"round":2,"combination":{"highs":4},"entry":"88","is_left_out":false},{"number":16,"round":2,"combination":{"highs":8},"entry":"63","is_left_out":false}]}}
