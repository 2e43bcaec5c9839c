<style>
text { font: 11px Helvetica, Arial, sans-serif; fill: #59636e }
.title { font-size: 20px; font-weight: bold; fill: #1b2733 }
.name { font-size: 13px; font-weight: bold; fill: #1b2733 }
.note { font-size: 12.5px; fill: #36414d }
.warning { font-size: 12.5px; font-weight: bold; fill: #b3261e }
.on-bar { fill: #1b2733 }
.middle { text-anchor: middle }
.end { text-anchor: end }
.paper { fill: #fff }
.strip { fill: #fcfbf7; stroke: #c9c6bb }
.grid { stroke: #e7e4d9 }
.signal, .recorded { fill: none; stroke-linejoin: round; stroke-linecap: round }
.signal { stroke: #9ccbee; stroke-width: 4.5 }
.recorded { stroke: #14283c; stroke-width: 1.2 }
.sample { fill: #14283c }
.wrong { fill: none; stroke: #d1242f; stroke-width: 1.6 }
.dropout { fill: #7550c4 }
.stuck { fill: #f09a00 }
text.stuck { fill: #a86400 }
.mismatch { fill: #d1242f }
.shade { opacity: 0.16 }
.tag { font-weight: bold }
.state0 { fill: #b9d8ee }
.state1 { fill: #e9dfa6 }
.state2 { fill: #b2dcbc }
.state3 { fill: #d3d5da }
.state4 { fill: #e9c5dd }
.state5 { fill: #8fd0d0 }
.state6 { fill: #dcc0a2 }
.state7 { fill: #a5b3e6 }
</style>
