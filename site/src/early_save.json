{"projects":[{"id":1,"name":"Rope Works","scope":{"millions":24,"is_historic":false},"filed_on":"2027-03-01","deadline":"2027-07-29","deadline_for":"approval","weights":{"cost":5,"groundbreaking":8,"approval":4,"risk":2},"rounds":{"counts":[1,1,1,1,0,0,0]},"routes":[
{"letter":"a","name":"Complete application","fees":[{"id":1,"name":"Building permit","amount":124800},{"id":2,"name":"Intake","amount":3600}],"exposure":57600,"reviews":[
  {"id":1,"name":"Zoning","desk":"zoning","first_days":28,"round_days":18,"fee":5760,"round_fee":1200,"round_exposure":4800,"waits_on":[],"gates_ground":true},
  {"id":3,"name":"Street and utilities","desk":"public_works","first_days":42,"round_days":15,"fee":6240,"round_fee":900,"round_exposure":4800,"waits_on":[],"gates_ground":true},
  {"id":4,"name":"Structure","desk":"structural","first_days":35,"round_days":21,"fee":12480,"round_fee":2400,"round_exposure":4800,"waits_on":[1],"gates_ground":true},
  {"id":5,"name":"Building code","desk":"building","first_days":30,"round_days":16,"fee":15360,"round_fee":2000,"round_exposure":4800,"waits_on":[1],"gates_ground":true},
  {"id":6,"name":"Systems","desk":"mechanical","first_days":24,"round_days":12,"fee":9120,"round_fee":1400,"round_exposure":4800,"waits_on":[1],"gates_ground":true},
  {"id":7,"name":"Life safety","desk":"fire","first_days":20,"round_days":14,"fee":7200,"round_fee":1500,"round_exposure":4800,"waits_on":[5,6],"gates_ground":true}]},
{"letter":"b","name":"Foundation first","fees":[{"id":1,"name":"Building permit","amount":124800},{"id":2,"name":"Early permit","amount":21600}],"exposure":86400,"reviews":[
  {"id":1,"name":"Zoning","desk":"zoning","first_days":28,"round_days":18,"fee":5760,"round_fee":1200,"round_exposure":4800,"waits_on":[],"gates_ground":true},
  {"id":3,"name":"Street and utilities","desk":"public_works","first_days":42,"round_days":15,"fee":6240,"round_fee":900,"round_exposure":4800,"waits_on":[],"gates_ground":true},
  {"id":4,"name":"Foundation","desk":"structural","first_days":17,"round_days":21,"fee":6240,"round_fee":2400,"round_exposure":19200,"waits_on":[1],"gates_ground":true},
  {"id":5,"name":"Superstructure","desk":"structural","first_days":28,"round_days":21,"fee":9984,"round_fee":2400,"round_exposure":4800,"waits_on":[4],"gates_ground":false},
  {"id":6,"name":"Building code","desk":"building","first_days":30,"round_days":16,"fee":15360,"round_fee":2000,"round_exposure":4800,"waits_on":[1],"gates_ground":false},
  {"id":7,"name":"Systems","desk":"mechanical","first_days":24,"round_days":12,"fee":9120,"round_fee":1400,"round_exposure":4800,"waits_on":[1],"gates_ground":false},
  {"id":8,"name":"Life safety","desk":"fire","first_days":20,"round_days":14,"fee":7200,"round_fee":1500,"round_exposure":4800,"waits_on":[6,7],"gates_ground":false}]},
{"letter":"c","name":"Outside review","fees":[{"id":1,"name":"Building permit","amount":124800},{"id":2,"name":"Program fee","amount":31200}],"exposure":67200,"reviews":[
  {"id":1,"name":"Zoning","desk":"zoning","first_days":28,"round_days":18,"fee":5760,"round_fee":1200,"round_exposure":4800,"waits_on":[],"gates_ground":true},
  {"id":3,"name":"Street and utilities","desk":"public_works","first_days":42,"round_days":15,"fee":6240,"round_fee":900,"round_exposure":4800,"waits_on":[],"gates_ground":true},
  {"id":4,"name":"Outside structure","desk":"structural","first_days":17,"round_days":10,"fee":37440,"round_fee":7200,"round_exposure":4800,"waits_on":[],"gates_ground":true},
  {"id":5,"name":"Outside code check","desk":"building","first_days":15,"round_days":8,"fee":46080,"round_fee":6000,"round_exposure":4800,"waits_on":[],"gates_ground":true},
  {"id":6,"name":"Outside systems","desk":"mechanical","first_days":12,"round_days":6,"fee":27360,"round_fee":4200,"round_exposure":4800,"waits_on":[],"gates_ground":true},
  {"id":7,"name":"City audit","desk":"building","first_days":12,"round_days":16,"fee":6144,"round_fee":2000,"round_exposure":4800,"waits_on":[1,4,5,6],"gates_ground":true},
  {"id":8,"name":"Life safety","desk":"fire","first_days":20,"round_days":14,"fee":7200,"round_fee":1500,"round_exposure":4800,"waits_on":[7],"gates_ground":true}]},
{"letter":"d","name":"Split tenant work","fees":[{"id":1,"name":"Building permit","amount":124800},{"id":2,"name":"Tenant permit","amount":16800}],"exposure":64800,"reviews":[
  {"id":1,"name":"Zoning","desk":"zoning","first_days":28,"round_days":18,"fee":5760,"round_fee":1200,"round_exposure":4800,"waits_on":[],"gates_ground":true},
  {"id":3,"name":"Street and utilities","desk":"public_works","first_days":42,"round_days":15,"fee":6240,"round_fee":900,"round_exposure":4800,"waits_on":[],"gates_ground":true},
  {"id":4,"name":"Shell structure","desk":"structural","first_days":35,"round_days":21,"fee":12480,"round_fee":2400,"round_exposure":4800,"waits_on":[1],"gates_ground":true},
  {"id":5,"name":"Shell code","desk":"building","first_days":21,"round_days":16,"fee":10752,"round_fee":2000,"round_exposure":4800,"waits_on":[1],"gates_ground":true},
  {"id":6,"name":"Shell life safety","desk":"fire","first_days":12,"round_days":14,"fee":4320,"round_fee":1500,"round_exposure":4800,"waits_on":[5],"gates_ground":true},
  {"id":7,"name":"Tenant systems","desk":"mechanical","first_days":18,"round_days":12,"fee":6840,"round_fee":1400,"round_exposure":4800,"waits_on":[6],"gates_ground":false},
  {"id":8,"name":"Tenant life safety","desk":"fire","first_days":10,"round_days":14,"fee":3600,"round_fee":1500,"round_exposure":4800,"waits_on":[7],"gates_ground":false}]}]}]}
