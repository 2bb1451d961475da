.chalk { stroke: #fffdf5; stroke-width: 3; stroke-linecap: round }
