<svg xmlns="http://www.w3.org/2000/svg" width="1000" height="969" viewBox="0 0 1000 969" font-family="sans-serif" fill-rule="evenodd" stroke-linejoin="round">
<rect width="100%" height="100%" fill="white"/>
<text x="20" y="30" font-size="20">Tiles needed: 2 (1 whole, 1 to cut)</text>
<path d="M20.00 758.35L980.00 758.35L980.00 48.00L20.00 48.00ZM798.44 372.54L889.22 372.54L889.22 463.32L798.44 463.32Z" fill="#777" stroke="#333" stroke-width="3.250"/>
<path d="M20.00 758.35L700.85 758.35L700.85 77.50L20.00 77.50Z" fill="#f4f1ea" stroke="#333" stroke-width="0.433"/>
<path d="M980.00 77.50L707.66 77.50L707.66 758.35L980.00 758.35ZM889.22 372.54L889.22 463.32L798.44 463.32L798.44 372.54Z" fill="hsl(0, 65%, 72%)" stroke="#333" stroke-width="0.433"/>
<path d="M20.00 48.00L20.00 70.70L700.85 70.70L700.85 48.00Z" fill="hsl(0, 65%, 72%)" stroke="#333" stroke-width="0.433"/>
<path d="M980.00 48.00L707.66 48.00L707.66 70.70L980.00 70.70Z" fill="hsl(0, 65%, 72%)" stroke="#333" stroke-width="0.433"/>
<text x="843.83" y="503.04" dy="0.35em" font-size="13.00" text-anchor="middle">1</text>
<text x="360.43" y="59.35" dy="0.35em" font-size="13.00" text-anchor="middle">2</text>
<text x="843.83" y="59.35" dy="0.35em" font-size="13.00" text-anchor="middle">3</text>
<text x="20" y="801.354609929078" font-size="12">Tile 1</text>
<path d="M20.00 948.35L162.00 948.35L162.00 806.35L20.00 806.35Z" fill="#ddd" stroke="#333" stroke-width="0.500"/>
<path d="M76.80 806.35L20.00 806.35L20.00 948.35L76.80 948.35ZM57.87 867.89L57.87 886.82L38.93 886.82L38.93 867.89Z" fill="hsl(0, 65%, 72%)" stroke="#333" stroke-width="0.500"/>
<path d="M82.48 806.35L77.75 806.35L77.75 948.35L82.48 948.35Z" fill="hsl(0, 65%, 72%)" stroke="#333" stroke-width="0.500"/>
<path d="M140.23 943.62L83.43 943.62L83.43 948.35L140.23 948.35Z" fill="hsl(0, 65%, 72%)" stroke="#333" stroke-width="0.500"/>
<text x="48.40" y="895.10" dy="0.35em" font-size="11.00" text-anchor="middle">1</text>
<text x="80.11" y="876.53" dy="0.35em" font-size="2.07" text-anchor="middle" stroke="white" stroke-width="0.41" paint-order="stroke">2</text>
<text x="80.11" y="878.49" dy="0.35em" font-size="1.50" text-anchor="middle" stroke="white" stroke-width="0.30" paint-order="stroke">↺90°</text>
<text x="111.83" y="945.99" dy="0.35em" font-size="3.16" text-anchor="middle" stroke="white" stroke-width="0.63" paint-order="stroke">3</text>
</svg>
