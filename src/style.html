<style>
text { font: 12px "DejaVu Sans Mono", Menlo, Consolas, monospace; fill: #1f2937 }
path { fill: none; stroke-linejoin: round }
.heading { font-size: 20px; font-weight: bold }
.north { stroke: #1f2937; stroke-width: 1.5 }
.floor { fill: #f6f7f9; stroke: #e2e5ea }
.plan { stroke: #e0e4ea; stroke-width: 5; stroke-linecap: round }
.plumb { stroke: #c3c9d3; stroke-dasharray: 3 4 }
.level-rail { stroke: #3b4758; stroke-width: 3.8 }
.climbing-rail { stroke: #3b4758; stroke-width: 2; stroke-linecap: round }
.level { fill: #e3eaf3; stroke: #e3eaf3; stroke-width: 0.7 }
.climbing { fill: #fbeac4; stroke: #fbeac4; stroke-width: 0.7 }
.rung { stroke: #3b4758; stroke-opacity: 0.3 }
.cable { stroke-width: 1.8; stroke-linecap: round }
.leader { stroke: #4b5563; fill: #1f2937; stroke-width: 0.8 }
.leader.fault { stroke: #c81e1e; fill: none; stroke-width: 1.8 }
.tag rect { fill: white; stroke: #4b5563; stroke-width: 0.8 }
.segment .title { font-weight: bold }
.detail { font-size: 10px; fill: #4b5563 }
.fitting rect { fill: #f3f4f6; stroke: #c3c9d3 }
.tag.fault rect { fill: #fdecec; stroke: #c81e1e; stroke-width: 1.4 }
.fault text { fill: #b01818 }
.headings text { font-weight: bold }
.number { text-anchor: end }
.key { stroke-width: 3; stroke-linecap: round }
.cross { stroke: #c81e1e; stroke-width: 2 }
.warning { fill: #9a5b00; font-weight: bold }
</style>
