.dots { stroke-linecap: round }
.railing, .curb, .asphalt { fill: none; stroke-linecap: round }
.railing { stroke: #6970a8; stroke-width: 16.9; stroke-linecap: square }
.curb { stroke: #515789; stroke-width: 12.6 }
.asphalt { stroke: #23264a; stroke-width: 12 }
.lane-line { stroke: #626899; stroke-width: 0.3 }
.crosswalk { stroke: #565c8d; stroke-width: 2.2; stroke-dasharray: 0.8 }
.start-box { fill: none; stroke: #a3a8cf; stroke-width: 0.3 }
