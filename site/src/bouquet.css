.bouquet { --petal: #e9a23b; width: var(--bouquet-size, 3.75rem); height: auto; flex: none }
.rose { --petal: #d9475f }
.tulip { --petal: #f08a3c }
.chrysanthemum { --petal: #e8d06a }
.gerbera { --petal: #ef6f8e }
.lily { --petal: #f4c9d6 }
.lisianthus { --petal: #9b7bd0 }
.freesia { --petal: #f2d04b }
.carnation { --petal: #f08f9c }
.peony { --petal: #eba3c0 }
.hydrangea { --petal: #83a9e3 }
.sunflower { --petal: #f5be2e }

.stem { fill: none; stroke: #4f8a55; stroke-width: 1.8; stroke-linecap: round }
.leaf { fill: #6aa46a }
.bloom { fill: var(--petal); stroke: color-mix(in oklab, var(--petal) 70%, #3a1418); stroke-width: 0.8 }
.heart { fill: #6b4423 }
.water { fill: #7fb8d655 }
.glass { fill: #bcd9e833; stroke: #8aa7b5; stroke-width: 1.2; stroke-linejoin: round }

.spent .bloom { filter: saturate(0.4) }
.spent .stem { stroke: #8c8a55 }
