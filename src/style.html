<style>
text { font: 18px Helvetica, Arial, "Liberation Sans", sans-serif; fill: #1f2933 }
circle, polygon, polyline { stroke: #1f2933; stroke-width: 1.3; stroke-linejoin: round }
polyline { fill: none; stroke-linecap: round }
.paper { fill: #fff }
.panel { fill: #faf8f2; stroke: #ddd7c6 }
.gear { fill: #ccd6df }
.pulley { fill: #f0d694 }
.groove { fill: none; opacity: .18 }
.belt, .wrap { fill: none; stroke: #4a3526; stroke-width: 4 }
.belt-edge { stroke: #faf8f2; stroke-width: 9; stroke-linecap: butt }
.drum { fill: #dcb88a }
.rope, .drum { stroke: #96672f; stroke-width: 4 }
.twist { fill: none; stroke: #f3e2c2; stroke-width: 2; stroke-dasharray: 2 5 }
.bucket { fill: #7fa8a0 }
.handle { stroke-width: 2 }
.hub { fill: #1f2933 }
.letter { font-size: 13px; font-weight: bold; fill: #fff; text-anchor: middle }
.size { font-size: 14px; font-weight: bold; text-anchor: middle }
.motor.shaft { stroke: #17703c; stroke-width: 5 }
.motor.head { stroke: #17703c; fill: #17703c }
text.motor { font-weight: bold; fill: #17703c; text-anchor: middle }
.title { font: bold 30px Georgia, "Liberation Serif", serif }
.number { fill: #59646f; text-anchor: end }
.note { font-size: 15px; fill: #59646f }
.ask { font-size: 20px; font-weight: bold }
.blank { fill: none; stroke: #1f2933; stroke-width: 1.5 }
.clockwise { fill: #b5d6f2 }
.anticlockwise { fill: #fbd0a0 }
.tag.clockwise { fill: #1b5a96 }
.tag.anticlockwise { fill: #a84b06 }
.speed { font-size: 14px; font-weight: bold; fill: #fff; text-anchor: middle }
.turn.shaft { stroke-width: 2.5 }
.turn.head { fill: #1f2933 }
.idle { fill: #eceeef }
.jammed { fill: #f5b5ae }
.halo-edge { stroke: #c42b1c }
.halo { stroke: #fdebe8 }
.answer { font-size: 22px; font-weight: bold }
.step { font-weight: bold }
.connection { fill: #59646f }
.sum { text-anchor: end }
.clash { fill: #c42b1c }
</style>
