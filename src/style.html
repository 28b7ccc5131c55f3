<style>
text { font: 14px sans-serif; fill: #2b2a33 }
.title { font-size: 24px; font-weight: bold }
.heading { font-size: 16px; font-weight: bold }
.note { font-size: 13px; fill: #6b675f }
.middle { text-anchor: middle }
.end { text-anchor: end }
.raw { color: #cf3f36 }
.repaired { color: #12857a }
.tinted { fill: currentColor }
.page { fill: #f4f0e8 }
.panel { fill: #fff; stroke: #ddd6c8 }
path { fill: none; stroke-linecap: round; stroke-linejoin: round }
.film { animation-name: play; animation-iteration-count: infinite }
@keyframes play { to { transform: translateX(var(--pull)) } }
.bones { stroke: #2b2a33; stroke-width: 3.5 }
.joints { stroke: #2b2a33; stroke-width: 7.5 }
.trail { stroke: #b9c3cf; stroke-width: 1.2 }
.seam { stroke: currentColor; stroke-width: 3 }
.filled { fill: none; stroke: #ef9410; stroke-width: 3 }
.bar { fill: #b9c3cf }
.at-seam { fill: currentColor }
.chosen { font-weight: bold }
.list { font: 14px monospace }
.track { fill: #f1eee7 }
.filled-mark { fill: #ef9410 }
.lost { fill: #2b2a33 }
</style>
