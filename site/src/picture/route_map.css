.route-map { display: block; width: 100%; height: 100% }
path { stroke: #565c96; stroke-width: 11; stroke-linecap: round }
.dot-red { fill: #ff4a52 }
.dot-white { fill: white }
.dot-blue { fill: #3d9bff }
