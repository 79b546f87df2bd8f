<style>
text { font: 12px Helvetica, Arial, sans-serif; fill: #4a5058 }
.title { font-size: 24px; font-weight: bold; fill: #1c2026 }
.name { font-size: 17px; font-weight: bold; fill: #1c2026 }
.lead { font-size: 13px }
.middle { text-anchor: middle }
.end { text-anchor: end }
.card { fill: #fff; stroke: #dfdcd5 }
.grid { stroke: #e9e7e2 }
.base { stroke: #8b9098 }
path { fill: none; stroke-width: 2.2; stroke-linejoin: round }
.ore path, .ore line { stroke: #1f5fa8 }
.ore text, .ore circle { fill: #1f5fa8 }
.grade path, .grade line { stroke: #13806b }
.grade text, .grade circle { fill: #13806b }
.copper path, .copper line { stroke: #c2611f }
.copper text, .copper circle { fill: #b3571a }
.copper path { stroke-dasharray: 7 3 }
circle { stroke: #fff; stroke-width: 1.5 }
.demand line { stroke: #1f5fa8; stroke-width: 1.5; stroke-dasharray: 2 3 }
.demand text { fill: #1f5fa8 }
.cutoff line { stroke: #1c2026; stroke-width: 1.5 }
.cutoff text { font-weight: bold; fill: #1c2026 }
.short rect { fill: #c62828; fill-opacity: 0.13 }
.short text { font-weight: bold; fill: #b71c1c }
</style>
