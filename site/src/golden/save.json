{"visits":{
"cupboard":{"laid":[{"carpet":2,"pose":{"turn":"south","x":2,"y":1}},{"carpet":1,"pose":{"turn":"south","x":2,"y":1}},{"carpet":0,"pose":{"turn":"west","x":0,"y":1}}],"is_solved":true},
"pantry":{"laid":[{"carpet":0,"pose":{"turn":"north","x":2,"y":0}},{"carpet":2,"pose":{"turn":"west","x":0,"y":1}},{"carpet":1,"pose":{"turn":"south","x":2,"y":2}},{"carpet":3,"pose":{"turn":"north","x":2,"y":0}}],"is_solved":true},
"porch":{"laid":[{"carpet":0,"pose":{"turn":"west","x":1,"y":2}},{"carpet":3,"pose":{"turn":"west","x":1,"y":2}},{"carpet":2,"pose":{"turn":"west","x":1,"y":2}},{"carpet":1,"pose":{"turn":"north","x":3,"y":0}}],"is_solved":true},
"landing":{"laid":[{"carpet":2,"pose":{"turn":"west","x":0,"y":2}},{"carpet":0,"pose":{"turn":"south","x":1,"y":2}},{"carpet":4,"pose":{"turn":"east","x":2,"y":2}},{"carpet":1,"pose":{"turn":"east","x":1,"y":1}},{"carpet":3,"pose":{"turn":"west","x":0,"y":1}}],"is_solved":false},
"study":{"laid":[{"carpet":1,"pose":{"turn":"south","x":1,"y":2}},{"carpet":0,"pose":{"turn":"north","x":0,"y":1}},{"carpet":4,"pose":{"turn":"south","x":3,"y":1}},{"carpet":3,"pose":{"turn":"south","x":2,"y":1}},{"carpet":2,"pose":{"turn":"south","x":1,"y":1}}],"is_solved":false},
"cloister":{"laid":[{"carpet":5,"pose":{"turn":"north","x":3,"y":1}},{"carpet":4,"pose":{"turn":"north","x":2,"y":0}},{"carpet":0,"pose":{"turn":"west","x":1,"y":3}},{"carpet":2,"pose":{"turn":"east","x":3,"y":1}},{"carpet":1,"pose":{"turn":"east","x":2,"y":2}},{"carpet":3,"pose":{"turn":"north","x":0,"y":0}}],"is_solved":false},
"kitchen":{"laid":[{"carpet":4,"pose":{"turn":"west","x":1,"y":2}},{"carpet":3,"pose":{"turn":"east","x":4,"y":2}},{"carpet":0,"pose":{"turn":"south","x":2,"y":2}},{"carpet":2,"pose":{"turn":"west","x":1,"y":2}},{"carpet":1,"pose":{"turn":"west","x":0,"y":2}},{"carpet":5,"pose":{"turn":"north","x":1,"y":0}}],"is_solved":false},
"gallery":{"laid":[{"carpet":1,"pose":{"turn":"north","x":4,"y":0}},{"carpet":3,"pose":{"turn":"north","x":4,"y":0}},{"carpet":0,"pose":{"turn":"south","x":0,"y":2}},{"carpet":5,"pose":{"turn":"south","x":3,"y":2}},{"carpet":2,"pose":{"turn":"east","x":4,"y":1}},{"carpet":4,"pose":{"turn":"south","x":5,"y":2}}],"is_solved":false},
"library":{"laid":[{"carpet":3,"pose":{"turn":"south","x":3,"y":3}},{"carpet":0,"pose":{"turn":"north","x":2,"y":1}},{"carpet":2,"pose":{"turn":"south","x":1,"y":3}},{"carpet":5,"pose":{"turn":"south","x":2,"y":3}},{"carpet":1,"pose":{"turn":"west","x":0,"y":0}},{"carpet":4,"pose":{"turn":"north","x":0,"y":0}}],"is_solved":false},
"hall":{"laid":[{"carpet":5,"pose":{"turn":"north","x":2,"y":1}},{"carpet":3,"pose":{"turn":"west","x":0,"y":2}},{"carpet":0,"pose":{"turn":"west","x":0,"y":2}},{"carpet":4,"pose":{"turn":"south","x":4,"y":2}},{"carpet":2,"pose":{"turn":"west","x":1,"y":3}},{"carpet":1,"pose":{"turn":"south","x":2,"y":4}},{"carpet":6,"pose":{"turn":"east","x":2,"y":0}}],"is_solved":false},
"nook":{"laid":[{"carpet":4,"pose":{"turn":"east","x":2,"y":0}},{"carpet":3,"pose":{"turn":"north","x":0,"y":0}},{"carpet":1,"pose":{"turn":"north","x":0,"y":0}},{"carpet":0,"pose":{"turn":"west","x":1,"y":1}},{"carpet":2,"pose":{"turn":"east","x":2,"y":2}}],"is_solved":false},
"attic":{"laid":[{"carpet":2,"pose":{"turn":"north","x":1,"y":0}},{"carpet":1,"pose":{"turn":"south","x":1,"y":2}},{"carpet":4,"pose":{"turn":"south","x":0,"y":2}},{"carpet":3,"pose":{"turn":"north","x":0,"y":1}},{"carpet":0,"pose":{"turn":"north","x":1,"y":0}}],"is_solved":false},
"nursery":{"laid":[{"carpet":2,"pose":{"turn":"north","x":2,"y":0}},{"carpet":0,"pose":{"turn":"south","x":3,"y":2}},{"carpet":3,"pose":{"turn":"north","x":2,"y":0}},{"carpet":4,"pose":{"turn":"north","x":2,"y":1}},{"carpet":5,"pose":{"turn":"south","x":3,"y":2}},{"carpet":1,"pose":{"turn":"south","x":2,"y":2}}],"is_solved":false},
"music":{"laid":[{"carpet":1,"pose":{"turn":"north","x":3,"y":0}},{"carpet":5,"pose":{"turn":"north","x":0,"y":0}},{"carpet":4,"pose":{"turn":"east","x":3,"y":0}},{"carpet":3,"pose":{"turn":"north","x":0,"y":0}},{"carpet":0,"pose":{"turn":"north","x":0,"y":0}},{"carpet":2,"pose":{"turn":"north","x":1,"y":0}}],"is_solved":false},
"tower":{"laid":[{"carpet":2,"pose":{"turn":"south","x":3,"y":2}},{"carpet":3,"pose":{"turn":"south","x":3,"y":2}},{"carpet":4,"pose":{"turn":"east","x":2,"y":2}},{"carpet":0,"pose":{"turn":"east","x":3,"y":2}},{"carpet":6,"pose":{"turn":"north","x":2,"y":1}},{"carpet":5,"pose":{"turn":"north","x":2,"y":0}},{"carpet":1,"pose":{"turn":"south","x":1,"y":3}}],"is_solved":false},
"well":{"laid":[{"carpet":1,"pose":{"turn":"south","x":2,"y":2}},{"carpet":2,"pose":{"turn":"east","x":2,"y":1}},{"carpet":0,"pose":{"turn":"north","x":0,"y":0}},{"carpet":3,"pose":{"turn":"north","x":0,"y":1}}],"is_solved":false},
"bath":{"laid":[{"carpet":1,"pose":{"turn":"east","x":2,"y":0}},{"carpet":2,"pose":{"turn":"north","x":0,"y":0}},{"carpet":3,"pose":{"turn":"east","x":2,"y":0}},{"carpet":4,"pose":{"turn":"north","x":1,"y":0}},{"carpet":0,"pose":{"turn":"north","x":0,"y":0}}],"is_solved":false},
"stairs":{"laid":[{"carpet":4,"pose":{"turn":"north","x":3,"y":0}},{"carpet":2,"pose":{"turn":"north","x":0,"y":0}},{"carpet":0,"pose":{"turn":"south","x":3,"y":1}},{"carpet":1,"pose":{"turn":"north","x":1,"y":0}},{"carpet":3,"pose":{"turn":"east","x":1,"y":0}}],"is_solved":false},
"pit":{"laid":[{"carpet":3,"pose":{"turn":"east","x":3,"y":1}},{"carpet":5,"pose":{"turn":"north","x":0,"y":0}},{"carpet":0,"pose":{"turn":"north","x":0,"y":1}},{"carpet":2,"pose":{"turn":"east","x":3,"y":1}},{"carpet":4,"pose":{"turn":"east","x":2,"y":1}},{"carpet":1,"pose":{"turn":"north","x":1,"y":0}}],"is_solved":false},
"ballroom":{"laid":[{"carpet":4,"pose":{"turn":"south","x":3,"y":3}},{"carpet":3,"pose":{"turn":"north","x":1,"y":0}},{"carpet":2,"pose":{"turn":"east","x":3,"y":1}},{"carpet":6,"pose":{"turn":"west","x":1,"y":2}},{"carpet":5,"pose":{"turn":"south","x":2,"y":4}},{"carpet":7,"pose":{"turn":"west","x":2,"y":2}},{"carpet":1,"pose":{"turn":"south","x":3,"y":4}},{"carpet":0,"pose":{"turn":"west","x":1,"y":2}}],"is_solved":false},
"two-small-1":{"laid":[{"carpet":0,"pose":{"turn":"north","x":0,"y":0}},{"carpet":2,"pose":{"turn":"north","x":0,"y":0}},{"carpet":3,"pose":{"turn":"south","x":3,"y":2}},{"carpet":1,"pose":{"turn":"north","x":1,"y":1}}],"is_solved":false},
"two-medium-1":{"laid":[{"carpet":1,"pose":{"turn":"south","x":2,"y":3}},{"carpet":4,"pose":{"turn":"west","x":1,"y":2}},{"carpet":5,"pose":{"turn":"north","x":2,"y":0}},{"carpet":0,"pose":{"turn":"south","x":3,"y":3}},{"carpet":3,"pose":{"turn":"west","x":3,"y":3}},{"carpet":2,"pose":{"turn":"north","x":3,"y":0}}],"is_solved":false},
"two-large-1":{"laid":[{"carpet":7,"pose":{"turn":"north","x":0,"y":1}},{"carpet":3,"pose":{"turn":"east","x":3,"y":3}},{"carpet":2,"pose":{"turn":"south","x":1,"y":2}},{"carpet":5,"pose":{"turn":"north","x":1,"y":0}},{"carpet":1,"pose":{"turn":"south","x":3,"y":1}},{"carpet":0,"pose":{"turn":"south","x":2,"y":1}},{"carpet":6,"pose":{"turn":"north","x":1,"y":1}},{"carpet":4,"pose":{"turn":"south","x":1,"y":2}}],"is_solved":false},
"three-small-1":{"laid":[{"carpet":0,"pose":{"turn":"east","x":2,"y":0}},{"carpet":4,"pose":{"turn":"north","x":0,"y":0}},{"carpet":3,"pose":{"turn":"south","x":2,"y":1}},{"carpet":2,"pose":{"turn":"north","x":0,"y":1}},{"carpet":1,"pose":{"turn":"north","x":1,"y":1}}],"is_solved":false},
"three-medium-1":{"laid":[{"carpet":1,"pose":{"turn":"south","x":2,"y":2}},{"carpet":5,"pose":{"turn":"east","x":2,"y":0}},{"carpet":2,"pose":{"turn":"south","x":2,"y":2}},{"carpet":0,"pose":{"turn":"east","x":2,"y":0}},{"carpet":4,"pose":{"turn":"south","x":0,"y":2}},{"carpet":3,"pose":{"turn":"east","x":2,"y":0}}],"is_solved":false},
"three-large-1":{"laid":[{"carpet":6,"pose":{"turn":"south","x":2,"y":3}},{"carpet":0,"pose":{"turn":"west","x":0,"y":2}},{"carpet":4,"pose":{"turn":"east","x":3,"y":1}},{"carpet":7,"pose":{"turn":"south","x":3,"y":2}},{"carpet":2,"pose":{"turn":"west","x":1,"y":2}},{"carpet":5,"pose":{"turn":"north","x":0,"y":0}},{"carpet":1,"pose":{"turn":"east","x":2,"y":0}},{"carpet":3,"pose":{"turn":"north","x":3,"y":0}}],"is_solved":false},
"sunken-small-1":{"laid":[{"carpet":0,"pose":{"turn":"west","x":1,"y":2}},{"carpet":3,"pose":{"turn":"south","x":3,"y":1}},{"carpet":1,"pose":{"turn":"south","x":1,"y":2}},{"carpet":2,"pose":{"turn":"south","x":1,"y":2}}],"is_solved":false},
"sunken-medium-1":{"laid":[{"carpet":0,"pose":{"turn":"north","x":0,"y":1}},{"carpet":3,"pose":{"turn":"west","x":0,"y":1}},{"carpet":5,"pose":{"turn":"west","x":0,"y":3}},{"carpet":2,"pose":{"turn":"east","x":3,"y":0}},{"carpet":1,"pose":{"turn":"south","x":1,"y":1}},{"carpet":4,"pose":{"turn":"west","x":1,"y":2}}],"is_solved":false},
"sunken-large-1":{"laid":[{"carpet":5,"pose":{"turn":"south","x":2,"y":2}},{"carpet":4,"pose":{"turn":"south","x":3,"y":0}},{"carpet":2,"pose":{"turn":"east","x":1,"y":0}},{"carpet":0,"pose":{"turn":"south","x":3,"y":2}},{"carpet":6,"pose":{"turn":"east","x":3,"y":0}},{"carpet":7,"pose":{"turn":"east","x":3,"y":0}},{"carpet":3,"pose":{"turn":"east","x":2,"y":0}},{"carpet":1,"pose":{"turn":"west","x":1,"y":1}}],"is_solved":false}
},"latest":"pantry"}
