{"rig":{"devices":[[0,{"name":"Desk","kind":"desk"}],[1,{"name":"Mains","kind":"mains"}],[2,{"name":"Front distro","kind":"distro"}],[3,{"name":"Front 1","kind":"lamp"}],[4,{"name":"Front 2","kind":"lamp"}],[5,{"name":"Front 3","kind":"lamp"}],[6,{"name":"Front 4","kind":"lamp"}],[7,{"name":"Front 5","kind":"lamp"}],[8,{"name":"Front 6","kind":"lamp"}],[9,{"name":"Splitter","kind":"splitter"}],[10,{"name":"Wash distro","kind":"distro"}],[11,{"name":"Wash 1","kind":"lamp"}],[12,{"name":"Wash 2","kind":"lamp"}],[13,{"name":"Wash 3","kind":"lamp"}],[14,{"name":"Wash 4","kind":"lamp"}],[15,{"name":"Wash 5","kind":"lamp"}],[16,{"name":"Wash 6","kind":"lamp"}],[17,{"name":"Back distro","kind":"distro"}],[18,{"name":"Back 1","kind":"lamp"}],[19,{"name":"Back 2","kind":"lamp"}],[20,{"name":"Back 3","kind":"lamp"}],[21,{"name":"Back 4","kind":"lamp"}],[22,{"name":"Back 5","kind":"lamp"}]],"cables":[[{"device":2,"line":"power"},{"device":1,"number":1}],[{"device":3,"line":"control"},{"device":0,"number":1}],[{"device":3,"line":"power"},{"device":2,"number":1}],[{"device":4,"line":"control"},{"device":3,"number":1}],[{"device":4,"line":"power"},{"device":2,"number":2}],[{"device":5,"line":"control"},{"device":4,"number":1}],[{"device":5,"line":"power"},{"device":2,"number":3}],[{"device":6,"line":"control"},{"device":5,"number":1}],[{"device":6,"line":"power"},{"device":2,"number":4}],[{"device":7,"line":"control"},{"device":6,"number":1}],[{"device":7,"line":"power"},{"device":2,"number":5}],[{"device":8,"line":"control"},{"device":7,"number":1}],[{"device":8,"line":"power"},{"device":2,"number":6}],[{"device":9,"line":"control"},{"device":0,"number":2}],[{"device":9,"line":"power"},{"device":1,"number":2}],[{"device":10,"line":"power"},{"device":1,"number":3}],[{"device":11,"line":"control"},{"device":9,"number":1}],[{"device":11,"line":"power"},{"device":10,"number":1}],[{"device":12,"line":"control"},{"device":11,"number":1}],[{"device":12,"line":"power"},{"device":10,"number":2}],[{"device":13,"line":"control"},{"device":12,"number":1}],[{"device":13,"line":"power"},{"device":10,"number":3}],[{"device":14,"line":"control"},{"device":13,"number":1}],[{"device":14,"line":"power"},{"device":10,"number":4}],[{"device":15,"line":"control"},{"device":14,"number":1}],[{"device":15,"line":"power"},{"device":10,"number":5}],[{"device":16,"line":"control"},{"device":15,"number":1}],[{"device":16,"line":"power"},{"device":10,"number":6}],[{"device":17,"line":"power"},{"device":1,"number":4}],[{"device":18,"line":"control"},{"device":9,"number":2}],[{"device":18,"line":"power"},{"device":17,"number":1}],[{"device":19,"line":"control"},{"device":18,"number":1}],[{"device":19,"line":"power"},{"device":17,"number":2}],[{"device":20,"line":"control"},{"device":19,"number":1}],[{"device":20,"line":"power"},{"device":17,"number":3}],[{"device":21,"line":"control"},{"device":20,"number":1}],[{"device":21,"line":"power"},{"device":17,"number":4}],[{"device":22,"line":"control"},{"device":21,"number":1}],[{"device":22,"line":"power"},{"device":17,"number":5}]]},"findings":[{"mark":[3,"working"]},{"mark":[4,"working"]},{"mark":[5,"working"]},{"mark":[6,"working"]},{"mark":[7,"working"]},{"mark":[8,"working"]},{"mark":[14,"unresponsive"]},{"mark":[15,"unresponsive"]},{"mark":[16,"unresponsive"]}],"out_of_reach":[],"has_tester":true}|Power cable from Mains to Splitter, Fuse in Splitter, Control cable from Desk to Splitter, Receiver in Splitter, Control cable from Splitter to Wash 1, Control cable from Wash 1 to Wash 2, Control cable from Wash 2 to Wash 3, Control cable from Wash 3 to Wash 4|Is the signal light on Splitter lit?
{"rig":{"devices":[[0,{"name":"Desk","kind":"desk"}],[1,{"name":"Mains","kind":"mains"}],[2,{"name":"Front distro","kind":"distro"}],[3,{"name":"Front 1","kind":"lamp"}],[4,{"name":"Front 2","kind":"lamp"}],[5,{"name":"Front 3","kind":"lamp"}],[6,{"name":"Front 4","kind":"lamp"}],[7,{"name":"Front 5","kind":"lamp"}],[8,{"name":"Front 6","kind":"lamp"}],[9,{"name":"Splitter","kind":"splitter"}],[10,{"name":"Wash distro","kind":"distro"}],[11,{"name":"Wash 1","kind":"lamp"}],[12,{"name":"Wash 2","kind":"lamp"}],[13,{"name":"Wash 3","kind":"lamp"}],[14,{"name":"Wash 4","kind":"lamp"}],[15,{"name":"Wash 5","kind":"lamp"}],[16,{"name":"Wash 6","kind":"lamp"}],[17,{"name":"Back distro","kind":"distro"}],[18,{"name":"Back 1","kind":"lamp"}],[19,{"name":"Back 2","kind":"lamp"}],[20,{"name":"Back 3","kind":"lamp"}],[21,{"name":"Back 4","kind":"lamp"}],[22,{"name":"Back 5","kind":"lamp"}]],"cables":[[{"device":2,"line":"power"},{"device":1,"number":1}],[{"device":3,"line":"control"},{"device":0,"number":1}],[{"device":3,"line":"power"},{"device":2,"number":1}],[{"device":4,"line":"control"},{"device":3,"number":1}],[{"device":4,"line":"power"},{"device":2,"number":2}],[{"device":5,"line":"control"},{"device":4,"number":1}],[{"device":5,"line":"power"},{"device":2,"number":3}],[{"device":6,"line":"control"},{"device":5,"number":1}],[{"device":6,"line":"power"},{"device":2,"number":4}],[{"device":7,"line":"control"},{"device":6,"number":1}],[{"device":7,"line":"power"},{"device":2,"number":5}],[{"device":8,"line":"control"},{"device":7,"number":1}],[{"device":8,"line":"power"},{"device":2,"number":6}],[{"device":9,"line":"control"},{"device":0,"number":2}],[{"device":9,"line":"power"},{"device":1,"number":2}],[{"device":10,"line":"power"},{"device":1,"number":3}],[{"device":11,"line":"control"},{"device":9,"number":1}],[{"device":11,"line":"power"},{"device":10,"number":1}],[{"device":12,"line":"control"},{"device":11,"number":1}],[{"device":12,"line":"power"},{"device":10,"number":2}],[{"device":13,"line":"control"},{"device":12,"number":1}],[{"device":13,"line":"power"},{"device":10,"number":3}],[{"device":14,"line":"control"},{"device":13,"number":1}],[{"device":14,"line":"power"},{"device":10,"number":4}],[{"device":15,"line":"control"},{"device":14,"number":1}],[{"device":15,"line":"power"},{"device":10,"number":5}],[{"device":16,"line":"control"},{"device":15,"number":1}],[{"device":16,"line":"power"},{"device":10,"number":6}],[{"device":17,"line":"power"},{"device":1,"number":4}],[{"device":18,"line":"control"},{"device":9,"number":2}],[{"device":18,"line":"power"},{"device":17,"number":1}],[{"device":19,"line":"control"},{"device":18,"number":1}],[{"device":19,"line":"power"},{"device":17,"number":2}],[{"device":20,"line":"control"},{"device":19,"number":1}],[{"device":20,"line":"power"},{"device":17,"number":3}],[{"device":21,"line":"control"},{"device":20,"number":1}],[{"device":21,"line":"power"},{"device":17,"number":4}],[{"device":22,"line":"control"},{"device":21,"number":1}],[{"device":22,"line":"power"},{"device":17,"number":5}]]},"findings":[{"mark":[3,"working"]},{"mark":[4,"working"]},{"mark":[5,"working"]},{"mark":[6,"working"]},{"mark":[7,"working"]},{"mark":[8,"working"]},{"mark":[15,"unresponsive"]},{"mark":[16,"unresponsive"]},{"mark":[19,"unpowered"]}],"out_of_reach":[],"has_tester":true}|Breaker in Back distro, Control cable from Desk to Splitter, Control cable from Splitter to Wash 1, Control cable from Wash 1 to Wash 2, Control cable from Wash 2 to Wash 3, Control cable from Wash 3 to Wash 4, Control cable from Wash 4 to Wash 5, Fuse in Back 2, Fuse in Splitter, Power cable from Back distro to Back 2, Power cable from Mains to Back distro, Power cable from Mains to Splitter, Receiver in Splitter|Is the power light on Back distro lit?
{"rig":{"devices":[[0,{"name":"Desk","kind":"desk"}],[1,{"name":"Splitter","kind":"splitter"}],[2,{"name":"Mains","kind":"mains"}],[3,{"name":"Distro","kind":"distro"}],[4,{"name":"A","kind":"lamp"}],[5,{"name":"B","kind":"lamp"}],[6,{"name":"C","kind":"lamp"}],[7,{"name":"D","kind":"lamp"}],[8,{"name":"Device 0","kind":"desk"}],[9,{"name":"Device 1","kind":"distro"}],[10,{"name":"Device 2","kind":"splitter"}],[11,{"name":"Device 3","kind":"mains"}],[12,{"name":"Device 4","kind":"distro"}]],"cables":[[{"device":1,"line":"control"},{"device":0,"number":1}],[{"device":4,"line":"control"},{"device":1,"number":1}],[{"device":5,"line":"control"},{"device":4,"number":1}],[{"device":6,"line":"control"},{"device":5,"number":1}],[{"device":7,"line":"control"},{"device":1,"number":2}],[{"device":1,"line":"power"},{"device":2,"number":1}],[{"device":3,"line":"power"},{"device":2,"number":2}],[{"device":4,"line":"power"},{"device":3,"number":1}],[{"device":5,"line":"power"},{"device":3,"number":2}],[{"device":6,"line":"power"},{"device":3,"number":3}],[{"device":7,"line":"power"},{"device":3,"number":4}],[{"device":9,"line":"power"},{"device":2,"number":3}],[{"device":10,"line":"power"},{"device":3,"number":5}],[{"device":12,"line":"power"},{"device":9,"number":1}]]},"findings":[{"tested":{"at":{"device":9,"line":"power","part":"cable"},"is_live":true}},{"tested":{"at":{"device":6,"line":"power","part":"cable"},"is_live":false}}],"out_of_reach":[],"has_tester":true}|Power cable from Mains to Distro, Breaker in Distro, Power cable from Distro to C|Put a tester on the power plug going into Distro. Is there power?
{"rig":{"devices":[[0,{"name":"Desk","kind":"desk"}],[1,{"name":"Splitter","kind":"splitter"}],[3,{"name":"Distro","kind":"distro"}],[4,{"name":"A","kind":"lamp"}],[5,{"name":"B","kind":"lamp"}],[6,{"name":"C","kind":"lamp"}],[7,{"name":"D","kind":"lamp"}]],"cables":[[{"device":1,"line":"control"},{"device":0,"number":1}],[{"device":4,"line":"control"},{"device":1,"number":1}],[{"device":5,"line":"control"},{"device":4,"number":1}],[{"device":6,"line":"control"},{"device":5,"number":1}],[{"device":7,"line":"control"},{"device":1,"number":2}],[{"device":4,"line":"power"},{"device":3,"number":1}],[{"device":5,"line":"power"},{"device":3,"number":2}],[{"device":6,"line":"power"},{"device":3,"number":3}],[{"device":7,"line":"power"},{"device":3,"number":4}]]},"findings":[{"mark":[4,"unpowered"]},{"mark":[1,"working"]},{"mark":[7,"unpowered"]}],"out_of_reach":[{"device":3,"line":"power","part":"inside"}],"has_tester":true}|Power feed to Distro, Breaker in Distro|Put a tester on the power plug going into Distro. Is there power?
{"rig":{"devices":[[0,{"name":"Desk","kind":"desk"}],[1,{"name":"Splitter","kind":"splitter"}],[2,{"name":"Mains","kind":"mains"}],[3,{"name":"Distro","kind":"distro"}],[4,{"name":"A","kind":"lamp"}],[5,{"name":"B","kind":"lamp"}],[6,{"name":"C","kind":"lamp"}],[7,{"name":"D","kind":"lamp"}],[8,{"name":"Device 0","kind":"distro"}],[9,{"name":"Device 1","kind":"desk"}],[10,{"name":"Device 2","kind":"distro"}],[11,{"name":"Device 3","kind":"mains"}],[12,{"name":"Device 4","kind":"distro"}]],"cables":[[{"device":1,"line":"control"},{"device":0,"number":1}],[{"device":4,"line":"control"},{"device":1,"number":1}],[{"device":5,"line":"control"},{"device":4,"number":1}],[{"device":6,"line":"control"},{"device":5,"number":1}],[{"device":7,"line":"control"},{"device":1,"number":2}],[{"device":1,"line":"power"},{"device":2,"number":1}],[{"device":3,"line":"power"},{"device":2,"number":2}],[{"device":4,"line":"power"},{"device":3,"number":1}],[{"device":5,"line":"power"},{"device":3,"number":2}],[{"device":6,"line":"power"},{"device":3,"number":3}],[{"device":7,"line":"power"},{"device":3,"number":4}],[{"device":8,"line":"power"},{"device":3,"number":5}],[{"device":10,"line":"power"},{"device":3,"number":6}],[{"device":12,"line":"power"},{"device":11,"number":1}]]},"findings":[{"mark":[7,"unpowered"]}],"out_of_reach":[{"device":3,"line":"power","part":"cable"}],"has_tester":true}|Supply at Mains, Power cable from Mains to Distro, Breaker in Distro, Power cable from Distro to D, Fuse in D|Is the power light on Distro lit?
{"rig":{"devices":[[0,{"name":"Desk","kind":"desk"}],[1,{"name":"Splitter","kind":"splitter"}],[2,{"name":"Mains","kind":"mains"}],[3,{"name":"Distro","kind":"distro"}],[4,{"name":"A","kind":"lamp"}],[5,{"name":"B","kind":"lamp"}],[6,{"name":"C","kind":"lamp"}],[7,{"name":"D","kind":"lamp"}],[8,{"name":"Device 0","kind":"mains"}],[9,{"name":"Device 1","kind":"lamp"}],[10,{"name":"Device 2","kind":"mains"}],[11,{"name":"Device 3","kind":"splitter"}],[12,{"name":"Device 4","kind":"distro"}],[13,{"name":"Device 5","kind":"mains"}]],"cables":[[{"device":1,"line":"control"},{"device":0,"number":1}],[{"device":5,"line":"control"},{"device":4,"number":1}],[{"device":6,"line":"control"},{"device":5,"number":1}],[{"device":7,"line":"control"},{"device":1,"number":2}],[{"device":1,"line":"power"},{"device":2,"number":1}],[{"device":3,"line":"power"},{"device":2,"number":2}],[{"device":4,"line":"power"},{"device":3,"number":1}],[{"device":5,"line":"power"},{"device":3,"number":2}],[{"device":6,"line":"power"},{"device":3,"number":3}],[{"device":7,"line":"power"},{"device":3,"number":4}],[{"device":9,"line":"control"},{"device":1,"number":3}],[{"device":11,"line":"control"},{"device":9,"number":1}],[{"device":11,"line":"power"},{"device":2,"number":3}],[{"device":12,"line":"power"},{"device":3,"number":5}],[{"device":4,"line":"control"},{"device":0,"number":3}]]},"findings":[{"mark":[6,"unresponsive"]}],"out_of_reach":[],"has_tester":true}|Output of Desk, Control cable from Desk to A, Control cable from A to B, Control cable from B to C, Address or receiver of C|Put a tester on the control plug going into A. Is there a signal?
{"rig":{"devices":[[0,{"name":"Desk","kind":"desk"}],[1,{"name":"Splitter","kind":"splitter"}],[2,{"name":"Mains","kind":"mains"}],[3,{"name":"Distro","kind":"distro"}],[4,{"name":"A","kind":"lamp"}],[5,{"name":"B","kind":"lamp"}],[6,{"name":"C","kind":"lamp"}],[7,{"name":"D","kind":"lamp"}],[8,{"name":"Device 0","kind":"splitter"}],[9,{"name":"Device 1","kind":"mains"}],[10,{"name":"Device 2","kind":"lamp"}],[11,{"name":"Device 3","kind":"desk"}],[12,{"name":"Device 4","kind":"mains"}]],"cables":[[{"device":1,"line":"control"},{"device":0,"number":1}],[{"device":4,"line":"control"},{"device":1,"number":1}],[{"device":5,"line":"control"},{"device":4,"number":1}],[{"device":6,"line":"control"},{"device":5,"number":1}],[{"device":7,"line":"control"},{"device":1,"number":2}],[{"device":1,"line":"power"},{"device":2,"number":1}],[{"device":3,"line":"power"},{"device":2,"number":2}],[{"device":4,"line":"power"},{"device":3,"number":1}],[{"device":5,"line":"power"},{"device":3,"number":2}],[{"device":6,"line":"power"},{"device":3,"number":3}],[{"device":7,"line":"power"},{"device":3,"number":4}],[{"device":10,"line":"control"},{"device":1,"number":3}],[{"device":10,"line":"power"},{"device":9,"number":1}]]},"findings":[{"tested":{"at":{"device":7,"line":"control","part":"cable"},"is_live":true}},{"mark":[8,"unpowered"]},{"mark":[5,"working"]},{"mark":[7,"working"]}],"out_of_reach":[],"has_tester":true}|Power feed to Device 0, Fuse in Device 0|Put a tester on the power plug going into Device 0. Is there power?
{"rig":{"devices":[[0,{"name":"Desk","kind":"desk"}],[1,{"name":"Splitter","kind":"splitter"}],[2,{"name":"Mains","kind":"mains"}],[3,{"name":"Distro","kind":"distro"}],[4,{"name":"A","kind":"lamp"}],[5,{"name":"B","kind":"lamp"}],[6,{"name":"C","kind":"lamp"}],[7,{"name":"D","kind":"lamp"}],[8,{"name":"Device 0","kind":"distro"}],[9,{"name":"Device 1","kind":"splitter"}],[10,{"name":"Device 2","kind":"distro"}],[11,{"name":"Device 3","kind":"mains"}],[12,{"name":"Device 4","kind":"distro"}],[13,{"name":"Device 5","kind":"splitter"}]],"cables":[[{"device":1,"line":"control"},{"device":0,"number":1}],[{"device":4,"line":"control"},{"device":1,"number":1}],[{"device":5,"line":"control"},{"device":4,"number":1}],[{"device":6,"line":"control"},{"device":5,"number":1}],[{"device":7,"line":"control"},{"device":1,"number":2}],[{"device":1,"line":"power"},{"device":2,"number":1}],[{"device":3,"line":"power"},{"device":2,"number":2}],[{"device":4,"line":"power"},{"device":3,"number":1}],[{"device":5,"line":"power"},{"device":3,"number":2}],[{"device":6,"line":"power"},{"device":3,"number":3}],[{"device":7,"line":"power"},{"device":3,"number":4}],[{"device":8,"line":"power"},{"device":3,"number":5}],[{"device":9,"line":"control"},{"device":1,"number":3}],[{"device":9,"line":"power"},{"device":8,"number":1}],[{"device":12,"line":"power"},{"device":11,"number":1}],[{"device":13,"line":"power"},{"device":10,"number":1}],[{"device":13,"line":"control"},{"device":9,"number":8}]]},"findings":[{"mark":[6,"unpowered"]}],"out_of_reach":[{"device":3,"line":"power","part":"cable"}],"has_tester":true}|Supply at Mains, Power cable from Mains to Distro, Breaker in Distro, Power cable from Distro to C, Fuse in C|Is the power light on Distro lit?
{"rig":{"devices":[[0,{"name":"Desk","kind":"desk"}],[1,{"name":"Splitter","kind":"splitter"}],[2,{"name":"Mains","kind":"mains"}],[3,{"name":"Distro","kind":"distro"}],[4,{"name":"A","kind":"lamp"}],[5,{"name":"B","kind":"lamp"}],[6,{"name":"C","kind":"lamp"}],[7,{"name":"D","kind":"lamp"}]],"cables":[[{"device":1,"line":"control"},{"device":0,"number":1}],[{"device":4,"line":"control"},{"device":1,"number":1}],[{"device":5,"line":"control"},{"device":4,"number":1}],[{"device":6,"line":"control"},{"device":5,"number":1}],[{"device":7,"line":"control"},{"device":1,"number":2}],[{"device":1,"line":"power"},{"device":2,"number":1}],[{"device":3,"line":"power"},{"device":2,"number":2}],[{"device":4,"line":"power"},{"device":3,"number":1}],[{"device":5,"line":"power"},{"device":3,"number":2}],[{"device":6,"line":"power"},{"device":3,"number":3}],[{"device":7,"line":"power"},{"device":3,"number":4}]]},"findings":[{"mark":[5,"unpowered"]},{"tested":{"at":{"device":3,"line":"power","part":"cable"},"is_live":true}}],"out_of_reach":[],"has_tester":true}|Breaker in Distro, Power cable from Distro to B, Fuse in B|Put a tester on the power plug going into B. Is there power?
{"rig":{"devices":[[0,{"name":"Desk","kind":"desk"}],[1,{"name":"Splitter","kind":"splitter"}],[2,{"name":"Mains","kind":"mains"}],[3,{"name":"Distro","kind":"distro"}],[4,{"name":"A","kind":"lamp"}],[5,{"name":"B","kind":"lamp"}],[6,{"name":"C","kind":"lamp"}],[8,{"name":"Device 0","kind":"mains"}],[9,{"name":"Device 1","kind":"splitter"}]],"cables":[[{"device":1,"line":"control"},{"device":0,"number":1}],[{"device":4,"line":"control"},{"device":1,"number":1}],[{"device":5,"line":"control"},{"device":4,"number":1}],[{"device":1,"line":"power"},{"device":2,"number":1}],[{"device":3,"line":"power"},{"device":2,"number":2}],[{"device":4,"line":"power"},{"device":3,"number":1}],[{"device":5,"line":"power"},{"device":3,"number":2}],[{"device":6,"line":"power"},{"device":3,"number":3}],[{"device":9,"line":"control"},{"device":6,"number":1}],[{"device":9,"line":"power"},{"device":3,"number":5}],[{"device":6,"line":"control"},{"device":1,"number":8}]]},"findings":[{"mark":[9,"working"]},{"mark":[5,"unpowered"]},{"tested":{"at":{"device":5,"line":"control","part":"cable"},"is_live":true}}],"out_of_reach":[],"has_tester":true}|Power cable from Distro to B, Fuse in B|Put a tester on the power plug going into B. Is there power?
{"rig":{"devices":[[0,{"name":"Desk","kind":"desk"}],[1,{"name":"Splitter","kind":"splitter"}],[2,{"name":"Mains","kind":"mains"}],[3,{"name":"Distro","kind":"distro"}],[4,{"name":"A","kind":"lamp"}],[5,{"name":"B","kind":"lamp"}],[6,{"name":"C","kind":"lamp"}],[7,{"name":"D","kind":"lamp"}],[8,{"name":"Device 0","kind":"distro"}],[9,{"name":"Device 1","kind":"splitter"}],[10,{"name":"Device 2","kind":"distro"}],[11,{"name":"Device 3","kind":"mains"}],[12,{"name":"Device 4","kind":"mains"}]],"cables":[[{"device":1,"line":"control"},{"device":0,"number":1}],[{"device":4,"line":"control"},{"device":1,"number":1}],[{"device":5,"line":"control"},{"device":4,"number":1}],[{"device":6,"line":"control"},{"device":5,"number":1}],[{"device":7,"line":"control"},{"device":1,"number":2}],[{"device":1,"line":"power"},{"device":2,"number":1}],[{"device":3,"line":"power"},{"device":2,"number":2}],[{"device":5,"line":"power"},{"device":3,"number":2}],[{"device":6,"line":"power"},{"device":3,"number":3}],[{"device":7,"line":"power"},{"device":3,"number":4}],[{"device":8,"line":"power"},{"device":3,"number":5}],[{"device":9,"line":"control"},{"device":6,"number":1}],[{"device":9,"line":"power"},{"device":2,"number":3}],[{"device":4,"line":"power"},{"device":3,"number":1}]]},"findings":[{"mark":[5,"unresponsive"]},{"mark":[7,"working"]},{"tested":{"at":{"device":4,"line":"control","part":"cable"},"is_live":true}}],"out_of_reach":[{"device":1,"line":"control","part":"inside"}],"has_tester":true}|Control cable from A to B, Address or receiver of B|Put a tester on the control plug going into B. Is there a signal?
{"rig":{"devices":[[0,{"name":"Desk","kind":"desk"}],[1,{"name":"Splitter","kind":"splitter"}],[2,{"name":"Mains","kind":"mains"}],[3,{"name":"Distro","kind":"distro"}],[4,{"name":"A","kind":"lamp"}],[5,{"name":"B","kind":"lamp"}],[6,{"name":"C","kind":"lamp"}],[7,{"name":"D","kind":"lamp"}],[8,{"name":"Device 0","kind":"distro"}],[9,{"name":"Device 1","kind":"distro"}],[10,{"name":"Device 2","kind":"mains"}],[11,{"name":"Device 3","kind":"lamp"}],[12,{"name":"Device 4","kind":"splitter"}]],"cables":[[{"device":1,"line":"control"},{"device":0,"number":1}],[{"device":4,"line":"control"},{"device":1,"number":1}],[{"device":5,"line":"control"},{"device":4,"number":1}],[{"device":6,"line":"control"},{"device":5,"number":1}],[{"device":7,"line":"control"},{"device":1,"number":2}],[{"device":1,"line":"power"},{"device":2,"number":1}],[{"device":3,"line":"power"},{"device":2,"number":2}],[{"device":4,"line":"power"},{"device":3,"number":1}],[{"device":5,"line":"power"},{"device":3,"number":2}],[{"device":6,"line":"power"},{"device":3,"number":3}],[{"device":8,"line":"power"},{"device":3,"number":5}],[{"device":9,"line":"power"},{"device":8,"number":1}],[{"device":11,"line":"control"},{"device":7,"number":1}],[{"device":12,"line":"control"},{"device":0,"number":2}],[{"device":12,"line":"power"},{"device":9,"number":1}],[{"device":7,"line":"power"},{"device":10,"number":2}]]},"findings":[{"mark":[4,"unresponsive"]}],"out_of_reach":[],"has_tester":true}|Output of Desk, Power cable from Mains to Splitter, Fuse in Splitter, Control cable from Desk to Splitter, Receiver in Splitter, Control cable from Splitter to A, Address or receiver of A|Put a tester on the control plug going into Splitter. Is there a signal?
