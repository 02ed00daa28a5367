.ant-body { fill: #241a14; scale: 1.2; filter: drop-shadow(0 0 1px white) drop-shadow(0 0 1px white); }
.legs, .feelers { fill: none; stroke: #241a14; stroke-width: 1.9; stroke-linecap: round; stroke-linejoin: round; }
.feelers { stroke-width: 1.3; }
.abdomen { stroke: #241a14; stroke-width: 1.4; }
.shine { fill: white; opacity: 0.45; }

.plate { fill: white; stroke-width: 4; }
.bread { fill: #f3d291; stroke: #b97d32; stroke-width: 2.2; stroke-linejoin: round; }
.holes { stroke: #c9984f; stroke-width: 2.6; stroke-linecap: round; }

.soil { fill: #d3b48a; }
.grains { fill: none; stroke: #c2a074; stroke-width: 4; stroke-linecap: round; stroke-dasharray: 0 9.7; }

.jaw { fill: #aebbc6; stroke: #33414d; stroke-width: 2.2; }
.ridges { stroke: #66778a; stroke-width: 2; stroke-linecap: round; }
.bolt { fill: #eef3f7; stroke: #33414d; stroke-width: 1.8; }

.wood { fill: #c98f52; stroke: #5c3a1c; stroke-width: 2; }
.axle { fill: #2c353d; }
.winch-base { fill: #b8431f; stroke: #6f250e; stroke-width: 2; }
.teeth { fill: none; stroke: #2c353d; stroke-width: 8; stroke-dasharray: 1 1; }
.drum { fill: #aebbc6; stroke: #2c353d; stroke-width: 3; }
.coil { fill: none; stroke: #7d7468; stroke-width: 7; stroke-dasharray: 7 2; }
.crank { stroke: #2c353d; stroke-width: 6; stroke-linecap: round; }
