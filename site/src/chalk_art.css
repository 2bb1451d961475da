.dust, .mark { fill: none; stroke-linecap: round; stroke-linejoin: round }
.dust { stroke: #fffdf5; stroke-opacity: 0.85; stroke-width: 9.5 }

.mark { stroke-width: 4.5 }
.mark.green { stroke: #458f14 }
.mark.gold { stroke: #e8a600 }
.mark.russet { stroke: #d1451a; stroke-width: 5.5 }
.mark.brown { stroke: #6b3a17; stroke-width: 6.5 }
