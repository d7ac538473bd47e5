{"name":"Untitled","colors":[{"ink":1,"hex":"#1f1b33"},{"ink":2,"hex":"#ffffff"},{"ink":3,"hex":"#c9d1e3"},{"ink":4,"hex":"#7d86a8"},{"ink":5,"hex":"#ef4b57"},{"ink":6,"hex":"#b02a4f"},{"ink":7,"hex":"#ff9538"},{"ink":8,"hex":"#ffdc5e"},{"ink":9,"hex":"#3577d9"},{"ink":10,"hex":"#8fe0f5"},{"ink":11,"hex":"#4cb868"},{"ink":12,"hex":"#8a5a44"}],"rows":["22222222222222222222222222222222","21111111111111111111111111111112","21222222222222222222222222222212","21222222222222222222222222222212","21222222222222222222222222222212","21222222222222222222222222222212","21222222222222222222222222222212","21222222222222222222222222222212","21222222222222222222222222222212","21222222222222222222222222222212","21222222222222222222222222222212","21222222222222222222222222222212","21222222222222222222222222222212","21222222222222222222222222222212","21222222222222222222222222222212","21222222222222222222222222222212","21222222222222222222222222222212","21222222222222222222222222222212","21222222222222222222222222222212","21222222222222222222222222222212","21222222222222222222222222222212","21222222222222222222222222222212","21222222222222222222222222222212","21222222222222222222222222222212","21222222222222222222222222222212","21222222222222222222222222222212","21222222222222222222222222222212","21222222222222222222222222222212","21222222222222222222222222222212","21222222222222222222222222222212","21111111111111111111111111111112","22222222222222222222222222222222"],"retouches":[{"side":16,"x":5,"y":0,"ink":5}]}
