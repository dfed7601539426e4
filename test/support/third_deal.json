{"seed":1,"cipher":{"values":[7,4,2,8,3,1,6,9,5,8,2,3,6,9,5,7,1,4,2,8,7,9,3,1,6,4,5]},"clues":{"you":[{"sign":7,"value":9},{"sign":15,"value":7},{"sign":26,"value":5},{"sign":4,"value":3},{"sign":2,"value":2},{"sign":11,"value":3}],"okoro":[{"sign":0,"value":7},{"sign":16,"value":1},{"sign":21,"value":9},{"sign":5,"value":1},{"sign":14,"value":5},{"sign":23,"value":1}],"vance":[{"sign":3,"value":8},{"sign":14,"value":5},{"sign":20,"value":7},{"sign":0,"value":7},{"sign":22,"value":3},{"sign":15,"value":7}]},"hands":{"you":[2,11,12,13,14,16,18,20],"okoro":[0,10,19,21,23,24,25,26],"vance":[1,3,4,5,7,9,15,22]},"wagers":[{"you":2,"okoro":1,"vance":2},{"you":2,"okoro":2,"vance":2},{"you":2,"okoro":2,"vance":3}],"rounds":[{"cards":{"you":4,"okoro":6,"vance":12},"is_highest":{"you":false,"okoro":true,"vance":true}},{"cards":{"you":8,"okoro":9,"vance":19},"is_highest":{"you":false,"okoro":true,"vance":true}},{"cards":{"you":13,"okoro":24,"vance":2},"is_highest":{"you":true,"okoro":false,"vance":false}},{"cards":{"you":15,"okoro":5,"vance":25},"is_highest":{"you":true,"okoro":false,"vance":false}},{"cards":{"you":2,"okoro":7,"vance":1},"is_highest":{"you":false,"okoro":true,"vance":false}},{"cards":{"you":8,"okoro":17,"vance":25},"is_highest":{"you":true,"okoro":false,"vance":false}},{"cards":{"you":12,"okoro":20,"vance":6},"is_highest":{"you":false,"okoro":true,"vance":false}},{"cards":{"you":16,"okoro":4,"vance":3},"is_highest":{"you":false,"okoro":false,"vance":true}},{"cards":{"you":19,"okoro":14,"vance":13},"is_highest":{"you":false,"okoro":false,"vance":true}}],"deal":3,"leader":"vance","phase":"playing","pencil":{"guesses":[null,null,null,null,null,null,null,null,null,null,null,null,null,null,null,null,null,null,null,null,null,null,null,null,null,null,null],"erased":[]}}