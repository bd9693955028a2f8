<svg xmlns="http://www.w3.org/2000/svg" width="1000" height="978" viewBox="0 0 1000 978" font-family="sans-serif" fill-rule="evenodd" stroke-linejoin="round">
<rect width="100%" height="100%" fill="white"/>
<text x="20" y="30" font-size="20">Tiles needed: 3 (2 whole, 1 to cut)</text>
<text x="980" y="30" font-size="12" text-anchor="end">Gray: covered. Red: sawn at a hidden joint.</text>
<path d="M20.00 768.00L441.49 768.00L441.49 48.00L20.00 48.00Z" fill="#777" stroke="#333" stroke-width="3.250"/>
<path d="M20.00 768.00L378.21 768.00L378.21 409.79L20.00 409.79Z" fill="#f4f1ea" stroke="#333" stroke-width="0.433"/>
<path d="M20.00 406.21L378.21 406.21L378.21 48.00L20.00 48.00Z" fill="#f4f1ea" stroke="#333" stroke-width="0.433"/>
<path d="M441.49 48.00L381.79 48.00L381.79 406.21L441.49 406.21Z" fill="hsl(0, 65%, 72%)" stroke="#333" stroke-width="0.433"/>
<path d="M441.49 409.79L381.79 409.79L381.79 768.00L441.49 768.00Z" fill="hsl(0, 65%, 72%)" stroke="#333" stroke-width="0.433"/>
<clipPath id="floor"><path d="M20.00 768.00L441.49 768.00L441.49 48.00L20.00 48.00Z" clip-rule="evenodd"/></clipPath>
<g clip-path="url(#floor)" fill="#333" fill-opacity="0.3" stroke="#333" stroke-width="1.300">
<polygon points="381.79,827.70 497.61,827.70 497.61,230.69 381.79,230.69"/>
</g>
<line x1="381.79" y1="409.79" x2="381.79" y2="768.00" stroke="#d00" stroke-width="2.600"/>
<text x="411.64" y="227.10" dy="0.35em" font-size="13.00" text-anchor="middle">2</text>
<text x="411.64" y="588.90" dy="0.35em" font-size="13.00" text-anchor="middle">1</text>
<text x="20" y="811" font-size="12">Tile 1</text>
<path d="M20.00 958.00L162.00 958.00L162.00 816.00L20.00 816.00Z" fill="#ddd" stroke="#333" stroke-width="0.500"/>
<path d="M43.67 816.00L20.00 816.00L20.00 958.00L43.67 958.00Z" fill="hsl(0, 65%, 72%)" stroke="#333" stroke-width="0.500"/>
<path d="M68.28 816.00L44.61 816.00L44.61 958.00L68.28 958.00Z" fill="hsl(0, 65%, 72%)" stroke="#333" stroke-width="0.500"/>
<line x1="44.61" y1="816.00" x2="44.61" y2="958.00" stroke="#d00" stroke-width="2.000"/>
<text x="31.83" y="887.00" dy="0.35em" font-size="11.00" text-anchor="middle">2</text>
<text x="56.45" y="887.00" dy="0.35em" font-size="11.00" text-anchor="middle">1</text>
</svg>
